// The places on the floor, and the steps between them: which are possible, and which are seen. A
// place is a point of the floor whose x and y are multiples of 50 mm.
import parallel
import ./geometry { Bounds, Overlap, Point, Run, Segment, Shape }
import ./plan { Floor, Plan }

// These are in mm. Where a claim below says what a start is, what kind a step is or which floors
// are refused, it gives 50 and 200_000 in figures. That's on purpose: if it used these constants, a
// slip in one would change the claim along with the code, and still be proved.
pub const step_length = 50
const fence_clearance = 50
pub const max_floor_side = 200_000

pub type Step = impossible | seen | unseen

pub table Direction | across: Int | up: Int {
  west              | -1          | 0
  east              | 1           | 0
  south             | 0           | -1
  north             | 0           | 1
}

// A place that's too near a fence is kept too, but has no possible step.
pub type Ground {
  pub readonly columns: Int,
  pub readonly rows: Int,
  pub readonly starts: List<Point>,
  eastward: List<List<Step>>,   // by row, and then by the column that a step leaves
  northward: List<List<Step>>,  // by column, and then by row
}
  claim 0 < @columns <= max_floor_side / step_length + 1
  claim 0 < @rows <= max_floor_side / step_length + 1
  claim every start in @starts { is_place(start, @columns, @rows) }
  claim @eastward.size == @rows and every steps in @eastward { steps.size == @columns - 1 }
  claim @northward.size == @columns and every steps in @northward { steps.size == @rows - 1 }

pub spec fn is_aligned(point: Point) -> Bool {
  point.x >= 0 and point.y >= 0 and point.x % step_length == 0 and point.y % step_length == 0
}

spec fn is_place(point: Point, columns: Int, rows: Int) -> Bool {
  is_aligned(point) and point.x < columns * step_length and point.y < rows * step_length
}

pub spec fn Ground.has(self, point: Point) -> Bool { is_place(point, @columns, @rows) }

pub spec fn are_adjacent(one: Point, other: Point) -> Bool {
  (one.x == other.x and (one.y - other.y).abs() == step_length)
    or (one.y == other.y and (one.x - other.x).abs() == step_length)
}

// What kind of step there is between two points.
pub spec fn Ground.between(self, one: Point, other: Point) -> Step {
  opaque

  claim if result != :impossible { @has(one) and @has(other) and are_adjacent(one, other) }

  if not (@has(one) and @has(other) and are_adjacent(one, other)) { return :impossible }
  (column, row) = (min(one.x, other.x) / step_length, min(one.y, other.y) / step_length)
  if one.y == other.y { @eastward[row][column] } else { @northward[column][row] }
}

pub proof fn steps_go_both_ways(ground: Ground, one: Point, other: Point) {
  claim ground.between(one, other) == ground.between(other, one)
}

spec fn is_on_floor(floor: Floor, point: Point) -> Bool {
  is_aligned(point) and point.x <= floor.width and point.y <= floor.depth
}

spec fn is_start(plan: Plan, point: Point) -> Bool {
  is_on_floor(plan.floor, point)
    and (point.x == 0
      or point.y == 0
      or point.x + 50 > plan.floor.width
      or point.y + 50 > plan.floor.depth)
    and every fence in plan.fences { fence.is_at_least(50, point) }
}

spec fn kind_of_step(plan: Plan, step: Segment) -> Step {
  if any fence in plan.fences { step.is_within(50, fence) } { return :impossible }
  if any sensor in plan.sensors { sensor.touches(step) } { :seen } else { :unseen }
}

pub data FloorTooLarge {}

pub fn Ground.new(plan: Plan) -> Ground {
  claim fails == (plan.floor.width > 200_000 or plan.floor.depth > 200_000)
  claim if succeeds {
    every point: Point {
      result.has(point) == is_on_floor(plan.floor, point)
        and result.starts.has(point) == is_start(plan, point)
    }
  }

  // Each step is described from its lower end. It's the same step the other way.
  claim if succeeds {
    every from: Point, to: Point {
      if result.has(from)
          and result.has(to)
          and are_adjacent(from, to)
          and from.x <= to.x
          and from.y <= to.y {
        result.between(from, to) == kind_of_step(plan, Segment { from, to })
      }
    }
  }

  if max(plan.floor.width, plan.floor.depth) > max_floor_side { fail FloorTooLarge {} }
  (columns, rows) = (plan.floor.width / step_length + 1, plan.floor.depth / step_length + 1)
  Ground {
    columns,
    rows,
    starts: starts_of(plan, columns, rows),
    eastward: parallel.filled_by(rows, row => survey(plan, :row(row), columns - 1)),
    northward: parallel.filled_by(columns, column => survey(plan, :column(column), rows - 1)),
  }
}

pub fn place_at(column: Int, row: Int) -> Point {
  Point { x: column * step_length, y: row * step_length }
}

pub fn neighbour(place: Point, direction: Direction) -> Point {
  Point { x: place.x + direction.across * step_length, y: place.y + direction.up * step_length }
}

// A step off the floor is impossible.
pub fn Ground.step(self, place: Point, direction: Direction) -> Step {
  proved require @has(place)
  claim result == @between(place, neighbour(place, direction))

  (column, row) = (place.x / step_length, place.y / step_length)
  step = match direction {
    :west => @eastward[row].get(column - 1)
    :east => @eastward[row].get(column)
    :south => @northward[column].get(row - 1)
    :north => @northward[column].get(row)
  }

  step else :impossible
}

pub fn Ground.bounds(self) -> Bounds {
  Bounds { low: place_at(0, 0), high: place_at(@columns - 1, @rows - 1) }
}

pub fn Ground.places_in(self, shape: Shape) -> List<Point> {
  claim every place: Point {
    result.has(place) == (@has(place) and shape.has(place.spot()))
  }

  @places_where(shape.bounds(), place => shape.contains(place))
}

// The places in the bounds that pass the test.
pub fn Ground.places_where(self, bounds: Bounds, is_wanted: pure fn(Point) -> Bool) -> List<Point> {
  claim every place: Point {
    result.has(place) == (@has(place) and bounds.contains(place) and is_wanted(place))
  }

  (first_column, end_column) = lines_between(bounds.low.x, bounds.high.x, @columns)
  (first_row, end_row) = lines_between(bounds.low.y, bounds.high.y, @rows)
  var places = List<Point>()
  for column in first_column..end_column {
    for row in first_row..end_row {
      invariant every place: Point {
        places.has(place)
          == (@has(place)
            and bounds.contains(place)
            and (place.x, place.y) < (column * step_length, row * step_length)
            and is_wanted(place))
      }

      if is_wanted(place_at(column, row)) { places.push(place_at(column, row)) }
    }
  }

  places
}

// The range of rows or columns, out of `count`, that lie from `low` to `high`.
fn lines_between(low: Int, high: Int, count: Int) -> (Int, Int) {
  (max(low.ceil_div(step_length), 0), min(high.floor_div(step_length) + 1, count))
}

fn starts_of(plan: Plan, columns: Int, rows: Int) -> List<Point> {
  proved require columns == plan.floor.width / step_length + 1
    and rows == plan.floor.depth / step_length + 1
  claim every point: Point { result.has(point) == is_start(plan, point) }

  var starts = List<Point>()
  for column in 0..columns {
    for row in 0..rows {
      invariant every point: Point {
        starts.has(point)
          == (is_start(plan, point)
            and (point.x, point.y) < (column * step_length, row * step_length))
      }

      place = place_at(column, row)
      is_outermost = column == 0 or column == columns - 1 or row == 0 or row == rows - 1
      if is_outermost and plan.fences.all(fence => fence.leaves_clearance(fence_clearance, place)) {
        starts.push(place)
      }
    }
  }

  starts
}

// The number of a row or a column.
type Index = Int where 0 <= it <= max_floor_side / step_length
type Line = row(Index) | column(Index)

// The run between two of the line's places.
fn Line.run(self, first: Index, last: Index) -> Run {
  match self {
    :row(row) => Segment { from: place_at(first, row), to: place_at(last, row) }
    :column(column) => Segment { from: place_at(column, first), to: place_at(column, last) }
  }
}

// The steps along a row or a column.
fn survey(plan: Plan, line: Line, count: Index) -> List<Step> {
  claim result.size == count
  claim every at in 0..count { result[at] == kind_of_step(plan, line.run(at, at + 1)) }

  var steps = List.filled(count, Step.unseen)
  for done, sensor in plan.sensors {
    invariant steps.size == count and every at in 0..count {
      steps[at]
        == if any earlier in 0..done { plan.sensors[earlier].touches(line.run(at, at + 1)) } {
          Step.seen
        } else {
          Step.unseen
        }
    }

    Feature.sensor(sensor).mark(edit steps, line, 0, count)
  }

  spec unfenced = steps
  for done, fence in plan.fences {
    invariant steps.size == count and every at in 0..count {
      steps[at]
        == if any earlier in 0..done { line.run(at, at + 1).is_within(50, plan.fences[earlier]) } {
          Step.impossible
        } else {
          unfenced[at]
        }
    }

    Feature.fence(fence).mark(edit steps, line, 0, count)
  }

  steps
}

// Something in the plan that changes the steps which it overlaps.
type Feature = sensor(read Shape) | fence(Segment)

fn Feature.marking(self) -> Step {
  match self {
    :sensor(_) => :seen
    :fence(_) => :impossible
  }
}

spec fn Feature.affects(self, run: Segment) -> Bool {
  match self {
    :sensor(sensor) => sensor.touches(run)
    :fence(fence) => run.is_within(fence_clearance, fence)
  }
}

fn Feature.overlap(self, run: Run) -> Overlap {
  claim (result != :apart) == @affects(run)
  claim every part: Run {
    if run.bounds().contains(part.from) and run.bounds().contains(part.to) and result != :partly {
      @affects(part) == (result == :wholly)
    }
  } by {
    geometry.part_of_run_is_on_it(run, part)
  }

  match self {
    :sensor(sensor) => sensor.overlap(run)
    :fence(fence) => if fence.comes_within(fence_clearance, run) { :partly } else { :apart }
  }
}

// Marks each step that it affects between two of the line's places. Halving the run means that only
// the steps at the feature's edge are tested one by one.
fn Feature.mark(self, edit steps: List<Step>, line: Line, first: Index, last: Index) {
  claim steps.size == old steps.size
  claim every at in 0..steps.size {
    steps[at]
      == if first <= at < last and @affects(line.run(at, at + 1)) {
        @marking()
      } else {
        (old steps)[at]
      }
  }

  overlap = @overlap(line.run(first, last))

  match overlap {
    :apart => {}
    :partly if last - first > 1 => {
      middle = (first + last) / 2
      @mark(edit steps, line, first, middle)
      @mark(edit steps, line, middle, last)
    }
    :partly | :wholly => for at in first..last { steps[at] = @marking() }
  }
}
