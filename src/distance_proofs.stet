// Proves that the distance to a polygon is never overstated.
part of geometry

// No place on a polygon's outline is nearer to a point than the distance that's reported.
pub proof fn polygon_is_no_nearer(
  polygon: Polygon,
  point: Point,
  distance: Int,
  corner: Int,
  part: Int,
  whole: Int,
) {
  require distance == Shape.polygon(polygon).distance_from(point)
  require 0 <= corner < polygon.corners.size and 0 <= part <= whole
  claim is_clear_of(point, polygon.edge(corner), part, whole, distance * distance)

  edge = polygon.edge(corner)
  no_place_on_a_segment_is_nearer(edge, point, part, whole)

  // Without this step, the proof takes a long search.
  less_is_clear_too(point, edge, part, whole, distance * distance, squared_gap(edge, point))
}

proof fn less_is_clear_too(
  point: Point,
  segment: Segment,
  part: Int,
  whole: Int,
  less: Int,
  more: Int,
) {
  require less <= more and is_clear_of(point, segment, part, whole, more)
  claim is_clear_of(point, segment, part, whole, less)
}

// Whether the point is at least the square root of `squared` from the place that's `part / whole`
// of the way along the segment. Both sides are multiplied by `whole` squared, to keep them exact.
spec fn is_clear_of(point: Point, segment: Segment, part: Int, whole: Int, squared: Int) -> Bool {
  across = whole * (point.x - segment.from.x) - part * (segment.to.x - segment.from.x)
  up = whole * (point.y - segment.from.y) - part * (segment.to.y - segment.from.y)
  squared * whole * whole <= across * across + up * up
}

proof fn no_place_on_a_segment_is_nearer(segment: Segment, point: Point, part: Int, whole: Int) {
  require 0 <= part <= whole
  claim is_clear_of(point, segment, part, whole, squared_gap(segment, point))

  (dx, dy) = (segment.to.x - segment.from.x, segment.to.y - segment.from.y)
  (x, y) = (point.x - segment.from.x, point.y - segment.from.y)
  if dx * x + dy * y <= 0 {
    nearest_is_the_end(x, y, dx, dy, part, whole)
  } else if dx * x + dy * y >= dx * dx + dy * dy {
    nearest_is_the_end(x - dx, y - dy, -dx, -dy, whole - part, whole)
  } else {
    area = dx * y - dy * x
    quotient_is_rounded_down(area, norm(dx, dy))
    nearest_is_square_on(x, y, dx, dy, part, whole, squared_gap(segment, point))
  }
}

// Moving along (dx, dy), which leads away from (x, y), gets no nearer to it.
proof fn nearest_is_the_end(x: Int, y: Int, dx: Int, dy: Int, part: Int, whole: Int) {
  require part >= 0 and whole >= 0 and dx * x + dy * y <= 0
  claim norm(x, y) * whole * whole <= norm(whole * x - part * dx, whole * y - part * dy)

  prove norm(part * dx, part * dy) >= 0
}

// No place on the line along (dx, dy) is nearer to (x, y) than the foot of the perpendicular.
proof fn nearest_is_square_on(
  x: Int,
  y: Int,
  dx: Int,
  dy: Int,
  part: Int,
  whole: Int,
  squared: Int,
) {
  require norm(dx, dy) > 0
  require squared * norm(dx, dy) <= (dx * y - dy * x) * (dx * y - dy * x)
  claim squared * whole * whole <= norm(whole * x - part * dx, whole * y - part * dy)

  (across, up) = (whole * x - part * dx, whole * y - part * dy)
  area = dx * y - dy * x
  along = dx * across + dy * up

  // By Pythagoras, the distance splits into a part across the line and a part along it.
  prove norm(across, up) * norm(dx, dy) == area * area * whole * whole + along * along
  prove along * along >= 0
  divide_through(squared, whole * whole, norm(dx, dy), area * area, norm(across, up))
}

proof fn divide_through(squared: Int, factor: Int, divisor: Int, middle: Int, bound: Int) {
  require factor >= 0 and divisor > 0
  require squared * divisor <= middle and middle * factor <= bound * divisor
  claim squared * factor <= bound
}

proof fn quotient_is_rounded_down(root: Int, divisor: Int) {
  require divisor > 0
  claim 0 <= root * root / divisor and root * root / divisor * divisor <= root * root
}
