// The places on the floor, and the steps between them: which are possible, and which are seen.
import parallel
import ./geometry { Bounds, Overlap, Point, Run, Segment, Shape }
import ./plan { Floor, Plan }

// These are in mm.
pub const step_length = 50
const fence_clearance = 50
pub const max_floor_side = 200_000

pub type Step = impossible | seen | unseen

pub table Direction | across: Int | up: Int {
  west              | -1          | 0
  east              | 1           | 0
  south             | 0           | -1
  north             | 0           | 1
}

// A place is a Point. One that's too near a fence is kept too, but has no possible step.
pub type Ground {
  pub readonly columns: Int,
  pub readonly rows: Int,
  pub readonly starts: List<Point>,
  eastward: List<List<Step>>,   // by row, and then by the column that a step leaves
  northward: List<List<Step>>,  // by column, and then by row
}
  claim 0 < @columns <= max_floor_side / step_length + 1
  claim 0 < @rows <= max_floor_side / step_length + 1
  claim every start in @starts { is_place(start, @columns, @rows) }
  claim @eastward.size == @rows and every steps in @eastward { steps.size == @columns - 1 }
  claim @northward.size == @columns and every steps in @northward { steps.size == @rows - 1 }

pub spec fn is_aligned(point: Point) -> Bool {
  point.x >= 0 and point.y >= 0 and point.x % step_length == 0 and point.y % step_length == 0
}

spec fn is_place(point: Point, columns: Int, rows: Int) -> Bool {
  is_aligned(point) and point.x < columns * step_length and point.y < rows * step_length
}

pub spec fn Ground.has(self, point: Point) -> Bool { is_place(point, @columns, @rows) }

pub spec fn are_adjacent(one: Point, other: Point) -> Bool {
  (one.x == other.x and (one.y - other.y).abs() == step_length)
    or (one.y == other.y and (one.x - other.x).abs() == step_length)
}

// What kind of step there is between two points.
pub spec fn Ground.between(self, one: Point, other: Point) -> Step {
  opaque

  claim if result != :impossible { @has(one) and @has(other) and are_adjacent(one, other) }

  if not (@has(one) and @has(other) and are_adjacent(one, other)) { return :impossible }
  (column, row) = (min(one.x, other.x) / step_length, min(one.y, other.y) / step_length)
  if one.y == other.y { @eastward[row][column] } else { @northward[column][row] }
}

pub proof fn steps_go_both_ways(ground: Ground, one: Point, other: Point) {
  claim ground.between(one, other) == ground.between(other, one)
}

pub data FloorTooLarge {}

pub fn Ground.new(plan: Plan) -> Ground {
  claim fails == (plan.floor.width > 200_000 or plan.floor.depth > 200_000)

  if max(plan.floor.width, plan.floor.depth) > max_floor_side { fail FloorTooLarge {} }
  (columns, rows) = (plan.floor.width / step_length + 1, plan.floor.depth / step_length + 1)
  Ground {
    columns,
    rows,
    starts: starts_of(plan, columns, rows),
    eastward: parallel.filled_by(rows, row => survey(plan, :row(row), columns - 1)),
    northward: parallel.filled_by(columns, column => survey(plan, :column(column), rows - 1)),
  }
}

pub fn place_at(column: Int, row: Int) -> Point {
  Point { x: column * step_length, y: row * step_length }
}

pub fn neighbour(place: Point, direction: Direction) -> Point {
  Point { x: place.x + direction.across * step_length, y: place.y + direction.up * step_length }
}

// A step off the floor is impossible.
pub fn Ground.step(self, place: Point, direction: Direction) -> Step {
  proved require @has(place)
  claim result == @between(place, neighbour(place, direction))

  (column, row) = (place.x / step_length, place.y / step_length)
  step = match direction {
    :west => @eastward[row].get(column - 1)
    :east => @eastward[row].get(column)
    :south => @northward[column].get(row - 1)
    :north => @northward[column].get(row)
  }

  step else :impossible
}

pub fn Ground.bounds(self) -> Bounds {
  Bounds { low: place_at(0, 0), high: place_at(@columns - 1, @rows - 1) }
}

pub fn Ground.places_in(self, shape: Shape) -> List<Point> {
  claim every place: Point {
    result.has(place) == (@has(place) and shape.has(place.place()))
  }

  @places_where(shape.bounds(), place => shape.contains(place))
}

// The places in the bounds that pass the test.
pub fn Ground.places_where(self, bounds: Bounds, is_wanted: pure fn(Point) -> Bool) -> List<Point> {
  claim every place: Point {
    result.has(place) == (@has(place) and bounds.contains(place) and is_wanted(place))
  }

  (first_column, end_column) = lines_between(bounds.low.x, bounds.high.x, @columns)
  (first_row, end_row) = lines_between(bounds.low.y, bounds.high.y, @rows)
  var places = List<Point>()
  for column in first_column..end_column {
    invariant every place: Point {
      places.has(place)
        == (@has(place)
          and bounds.contains(place)
          and place.x < column * step_length
          and is_wanted(place))
    }

    for row in first_row..end_row {
      invariant every place: Point {
        places.has(place)
          == (@has(place)
            and bounds.contains(place)
            and (place.x, place.y) < (column * step_length, row * step_length)
            and is_wanted(place))
      }

      if is_wanted(place_at(column, row)) { places.push(place_at(column, row)) }
    }
  }

  places
}

// The range of rows or columns, out of `count`, that lie from `low` to `high`.
fn lines_between(low: Int, high: Int, count: Int) -> (Int, Int) {
  (max(low.ceil_div(step_length), 0), min(high.floor_div(step_length) + 1, count))
}

fn starts_of(plan: Plan, columns: Int, rows: Int) -> List<Point> {
  claim every start in result { is_place(start, columns, rows) }

  var starts = List<Point>()
  for column in 0..columns {
    for row in 0..rows {
      is_outermost = column == 0 or column == columns - 1 or row == 0 or row == rows - 1
      if is_outermost and is_clear(plan.fences, place_at(column, row)) {
        starts.push(place_at(column, row))
      }
    }
  }

  starts
}

fn is_clear(fences: [Segment], place: Point) -> Bool {
  fences.all(fence => fence.squared_distance(place) >= fence_clearance * fence_clearance)
}

type Line = row(Int) | column(Int)

// The run between two of the line's places.
fn Line.run(self, first: Int, last: Int) -> Run {
  match self {
    :row(row) => Segment { from: place_at(first, row), to: place_at(last, row) }
    :column(column) => Segment { from: place_at(column, first), to: place_at(column, last) }
  }
}

// The steps along a row or a column.
fn survey(plan: Plan, line: Line, count: Int) -> List<Step> {
  claim result.size == count

  var steps = List.filled(count, Step.unseen)
  for sensor in plan.sensors {
    mark(edit steps, line, 0, count, :seen, run => sensor.overlap(run))
  }

  for fence in plan.fences {
    mark(edit steps, line, 0, count, :impossible, run => {
      if run.comes_within(fence_clearance, fence) { :partly } else { :apart }
    })
  }

  steps
}

// Marks each step between two of the line's places that overlaps something. Halving the run means
// that only the steps at the thing's edge are tested one by one.
fn mark(
  edit steps: List<Step>,
  line: Line,
  first: Int,
  last: Int,
  marking: Step,
  overlap_of: pure fn(Run) -> Overlap,
) {
  claim steps.size == old steps.size

  match overlap_of(line.run(first, last)) {
    :apart => {}
    :partly if last - first > 1 => {
      middle = (first + last) / 2
      mark(edit steps, line, first, middle, marking, overlap_of)
      mark(edit steps, line, middle, last, marking, overlap_of)
    }
    :partly | :wholly => for at in first..last { steps[at] = marking }
  }
}
