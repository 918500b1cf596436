// Proves that a polygon's inside, which is defined by counting edges, is ground that its outline
// encloses.
part of geometry

// No straight line gets into a polygon without meeting its outline.
pub proof fn line_into_polygon_meets_outline(polygon: Polygon, viewer: Point, goal: Spot) {
  require not polygon.has(viewer.spot()) and polygon.has(goal)
  claim any blend: Blend { polygon.outline_has(between(viewer.spot(), goal, blend)) }

  if polygon.outline_has(goal) {
    prove between(viewer.spot(), goal, Blend { first: 0, second: 1 }) == goal
  } else if range_list(0, polygon.corners.size)
        .first_where(corner => polygon.edge(corner).crosses(viewer, goal))
      is some(corner) {
    crossing_is_on_edge(polygon.edge(corner), viewer, goal)
  } else {
    windings_differ_by_ends(polygon, viewer, goal, polygon.corners.size)
  }
}

// It's positive if the point is to the left of the line from the viewer to the goal.
spec fn side_of_line(viewer: Point, goal: Spot, point: Point) -> Int {
  Segment { from: point, to: viewer }.side_of(goal)
}

spec fn straddle(first: Int, second: Int) -> Bool {
  first != second and (first <= 0 <= second or second <= 0 <= first)
}

// Whether the edge and the line from the viewer to the goal each have an end on each side of the
// other.
spec fn Segment.crosses(self, viewer: Point, goal: Spot) -> Bool {
  straddle(@side_of(viewer.spot()), @side_of(goal))
    and straddle(side_of_line(viewer, goal, @from), side_of_line(viewer, goal, @to))
}

pub proof fn crossing_is_on_edge(edge: Segment, viewer: Point, goal: Spot) {
  require edge.crosses(viewer, goal)
  claim any blend: Blend { edge.has(between(viewer.spot(), goal, blend)) }

  (a, b) = (edge.side_of(viewer.spot()), edge.side_of(goal))
  (c, d) = (side_of_line(viewer, goal, edge.from), side_of_line(viewer, goal, edge.to))
  along_line = Blend { first: b.abs(), second: a.abs() }
  along_edge = Blend { first: d.abs(), second: c.abs() }
  prove a * goal.scale - b == d - c
  prove a * goal.x - b * viewer.x == d * edge.from.x - c * edge.to.x
  prove a * goal.y - b * viewer.y == d * edge.from.y - c * edge.to.y
  prove edge.at(along_edge) == between(viewer.spot(), goal, along_line)
}

// What a corner adds to the difference between the two windings. It only counts if it's to the
// right of the line from the viewer to the goal, at a height that's between theirs.
spec fn corner_share(viewer: Point, goal: Spot, corner: Point) -> Int {
  share_from_signs(
    viewer.y * goal.scale,
    goal.y,
    corner.y * goal.scale,
    side_of_line(viewer, goal, corner),
  )
}

spec fn share_from_signs(start: Int, end: Int, height: Int, side: Int) -> Int {
  if start < height <= end and side < 0 {
    1
  } else if end < height <= start and side > 0 {
    -1
  } else {
    0
  }
}

spec fn passing_from_signs(start: Int, end: Int, height: Int, side: Int) -> Int {
  if start <= height < end and side > 0 {
    1
  } else if end <= height < start and side < 0 {
    -1
  } else {
    0
  }
}

// The shares of the corners in between cancel, and round the whole outline they all do.
proof fn windings_differ_by_ends(polygon: Polygon, viewer: Point, goal: Spot, count: Int) {
  require 1 <= count <= polygon.corners.size
  require every corner in 0..polygon.corners.size { not polygon.edge(corner).crosses(viewer, goal) }
  claim polygon.winding(viewer.spot(), count) - polygon.winding(goal, count)
    == corner_share(viewer, goal, polygon.corners[count - 1])
      - corner_share(viewer, goal, polygon.corners[polygon.corners.size - 1])

  passings_differ_by_ends(polygon.edge(count - 1), viewer, goal)
  if count > 1 { windings_differ_by_ends(polygon, viewer, goal, count - 1) }
}

proof fn passings_differ_by_ends(edge: Segment, viewer: Point, goal: Spot) {
  require not edge.crosses(viewer, goal)
  claim edge.passing(viewer.spot()) - edge.passing(goal)
    == corner_share(viewer, goal, edge.to) - corner_share(viewer, goal, edge.from)

  (a, b) = (edge.side_of(viewer.spot()), edge.side_of(goal))
  (c, d) = (side_of_line(viewer, goal, edge.from), side_of_line(viewer, goal, edge.to))
  (start, end) = (edge.from.y * goal.scale, edge.to.y * goal.scale)

  // These two facts tie the sides to the heights, and the rest is about their signs.
  prove a * goal.scale - b == d - c
  prove a * goal.scale * goal.y - b * (viewer.y * goal.scale) == d * start - c * end
  prove edge.passing(viewer.spot())
    == passing_from_signs(start, end, viewer.y * goal.scale, a * goal.scale)
  signs_differ_by_ends(a * goal.scale, b, c, d, viewer.y * goal.scale, goal.y, start, end)
}

// The same in terms of four heights, and the four sides that `crosses` compares.
proof fn signs_differ_by_ends(
  a: Int,
  b: Int,
  c: Int,
  d: Int,
  viewer: Int,
  goal: Int,
  start: Int,
  end: Int,
) {
  require a - b == d - c and a * goal - b * viewer == d * start - c * end
  require not (straddle(a, b) and straddle(c, d))
  claim passing_from_signs(start, end, viewer, a) - passing_from_signs(start, end, goal, b)
    == share_from_signs(viewer, goal, end, d) - share_from_signs(viewer, goal, start, c)

  signs_agree(a, goal - viewer, d, start - viewer, c, end - viewer)
}

spec fn sign_of_product(a: Int, b: Int) -> Int {
  if a == 0 or b == 0 { 0 } else if (a > 0) == (b > 0) { 1 } else { -1 }
}

proof fn signs_agree(a: Int, b: Int, c: Int, d: Int, e: Int, f: Int) {
  require a * b == c * d - e * f
  claim if sign_of_product(c, d) > sign_of_product(e, f) { sign_of_product(a, b) == 1 }
  claim if sign_of_product(c, d) < sign_of_product(e, f) { sign_of_product(a, b) == -1 }
  claim if sign_of_product(c, d) == 0 and sign_of_product(e, f) == 0 { sign_of_product(a, b) == 0 }
}
