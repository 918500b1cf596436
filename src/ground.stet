// The places on the floor, and the steps between them: which are possible, and which are seen.
import parallel
import ./geometry { Overlap, Point, Run, Segment, Shape }
import ./plan { Floor, Plan }

// These are in mm.
pub const step_length = 50
const fence_clearance = 50
pub const max_floor_side = 200_000

pub type Step = impossible | seen | unseen

pub table Direction | across: Int | up: Int {
  west              | -1          | 0
  east              | 1           | 0
  south             | 0           | -1
  north             | 0           | 1
}

// A place is a Point. One that's too near a fence is kept too, but has no possible step.
pub type Ground {
  pub readonly columns: Int,
  pub readonly rows: Int,
  pub readonly starts: List<Point>,
  eastward: List<List<Step>>,   // by row, and then by the column that a step leaves
  northward: List<List<Step>>,  // by column, and then by row
}

pub data FloorTooLarge {}

pub fn Ground.new(plan: Plan) -> Ground {
  if max(plan.floor.width, plan.floor.depth) > max_floor_side { fail FloorTooLarge {} }
  (columns, rows) = (plan.floor.width / step_length + 1, plan.floor.depth / step_length + 1)
  Ground {
    columns,
    rows,
    starts: starts_of(plan, columns, rows),
    eastward: parallel.filled_by(rows, row => survey(plan, :row(row), columns - 1)),
    northward: parallel.filled_by(columns, column => survey(plan, :column(column), rows - 1)),
  }
}

pub fn place_at(column: Int, row: Int) -> Point {
  Point { x: column * step_length, y: row * step_length }
}

pub fn neighbour(place: Point, direction: Direction) -> Point {
  Point { x: place.x + direction.across * step_length, y: place.y + direction.up * step_length }
}

// A step off the floor is impossible.
pub fn Ground.step(self, place: Point, direction: Direction) -> Step {
  (column, row) = (place.x / step_length, place.y / step_length)
  step = match direction {
    :west => @eastward[row].get(column - 1)
    :east => @eastward[row].get(column)
    :south => @northward[column].get(row - 1)
    :north => @northward[column].get(row)
  }

  step else :impossible
}

pub fn Ground.places_in(self, shape: Shape) -> List<Point> {
  bounds = shape.bounds()
  var places = List<Point>()
  for column in max(bounds.low.x / step_length, 0)..min(bounds.high.x / step_length + 1, @columns) {
    for row in max(bounds.low.y / step_length, 0)..min(bounds.high.y / step_length + 1, @rows) {
      if shape.contains(place_at(column, row)) { places.push(place_at(column, row)) }
    }
  }

  places
}

fn starts_of(plan: Plan, columns: Int, rows: Int) -> List<Point> {
  var starts = List<Point>()
  for column in 0..columns {
    for row in 0..rows {
      is_outermost = column == 0 or column == columns - 1 or row == 0 or row == rows - 1
      if is_outermost and is_clear(plan.fences, place_at(column, row)) {
        starts.push(place_at(column, row))
      }
    }
  }

  starts
}

fn is_clear(fences: [Segment], place: Point) -> Bool {
  fences.all(fence => fence.squared_distance(place) >= fence_clearance * fence_clearance)
}

type Line = row(Int) | column(Int)

// The run between two of the line's places.
fn Line.run(self, first: Int, last: Int) -> Run {
  match self {
    :row(row) => Segment { from: place_at(first, row), to: place_at(last, row) }
    :column(column) => Segment { from: place_at(column, first), to: place_at(column, last) }
  }
}

// The steps along a row or a column.
fn survey(plan: Plan, line: Line, count: Int) -> List<Step> {
  var steps = List.filled(count, Step.unseen)
  for sensor in plan.sensors {
    mark(edit steps, line, 0, count, :seen, run => sensor.overlap(run))
  }

  for fence in plan.fences {
    mark(edit steps, line, 0, count, :impossible, run => {
      if run.comes_within(fence_clearance, fence) { :partly } else { :apart }
    })
  }

  steps
}

// Marks each step between two of the line's places that overlaps something. Halving the run means
// that only the steps at the thing's edge are tested one by one.
fn mark(
  edit steps: List<Step>,
  line: Line,
  first: Int,
  last: Int,
  marking: Step,
  overlap_of: pure fn(Run) -> Overlap,
) {
  match overlap_of(line.run(first, last)) {
    :apart => {}
    :partly if last - first > 1 => {
      middle = (first + last) / 2
      mark(edit steps, line, first, middle, marking, overlap_of)
      mark(edit steps, line, middle, last, marking, overlap_of)
    }
    :partly | :wholly => for at in first..last { steps[at] = marking }
  }
}
