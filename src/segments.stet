// Where a segment lies in relation to a point, or to another segment.
part of geometry

// Twice the area of the triangle. It's positive if `point` is to the left of the line from `from`
// through `to`, and zero if it's on that line.
pub fn turn(from: Point, to: Point, point: Point) -> Int {
  claim result == Segment { from, to }.side_of(point.spot())

  (to.x - from.x) * (point.y - from.y) - (to.y - from.y) * (point.x - from.x)
}

fn Segment.left(self) -> Int { min(@from.x, @to.x) }
fn Segment.right(self) -> Int { max(@from.x, @to.x) }

// The square of the distance to the segment's nearest point, rounded down.
pub fn Segment.squared_distance(self, point: Point) -> Int {
  claim result == squared_gap(self, point)

  along = (@to.x - @from.x) * (point.x - @from.x) + (@to.y - @from.y) * (point.y - @from.y)
  squared_length = @from.squared_distance(@to)
  if along <= 0 { return point.squared_distance(@from) }
  if along >= squared_length { return point.squared_distance(@to) }
  area = i128(turn(@from, @to, point))
  Int(area * area / squared_length)
}

// The same in arithmetic that can't overflow, for the proofs to work with.
spec fn squared_gap(segment: Segment, point: Point) -> Int {
  claim result >= 0

  (dx, dy) = (segment.to.x - segment.from.x, segment.to.y - segment.from.y)
  (x, y) = (point.x - segment.from.x, point.y - segment.from.y)
  if dx * x + dy * y <= 0 { return norm(x, y) }
  if dx * x + dy * y >= norm(dx, dy) { return norm(x - dx, y - dy) }
  area = dx * y - dy * x
  proof quotient_is_rounded_down(area, norm(dx, dy))
  area * area / norm(dx, dy)
}

pub fn Segment.leaves_clearance(self, distance: Length, point: Point) -> Bool {
  claim result == @is_at_least(distance, point)

  proof gap_says_how_near(self, point, distance)
  @squared_distance(point) >= distance * distance
}

fn Segment.contains(self, point: Point) -> Bool {
  claim result == @has(point.spot())

  prove if @spans(point) { @has(point.spot()) } by { spanned_point_is_on_segment(self, point) }
  prove every blend: Blend {
    if @at(blend).coincides_with(point.spot()) { @spans(point) }
  } by {
    point_on_segment_is_spanned(self, point, blend)
  }

  min(@from.x, @to.x) <= point.x <= max(@from.x, @to.x)
    and min(@from.y, @to.y) <= point.y <= max(@from.y, @to.y)
    and turn(@from, @to, point) == 0
}

fn Segment.meets(self, other: Segment) -> Bool {
  claim result == meet(self, other)

  proof segments_cross_or_touch(self, other)
  (@parts_ends_of(other) and other.parts_ends_of(self))
    or @contains(other.from)
    or @contains(other.to)
    or other.contains(@from)
    or other.contains(@to)
}

// Whether the other segment has an end strictly on each side of this one's line.
fn Segment.parts_ends_of(self, other: Segment) -> Bool {
  claim result == are_opposite(@side_of(other.from.spot()), @side_of(other.to.spot()))

  turn(@from, @to, other.from).sign() * turn(@from, @to, other.to).sign() < 0
}
