// Lemmas about being on a segment, on one side of a line, and in a rectangle.
part of geometry

// Whether the point is on the segment's line, and within its extent each way.
spec fn Segment.spans(self, point: Point) -> Bool {
  min(@from.x, @to.x) <= point.x <= max(@from.x, @to.x)
    and min(@from.y, @to.y) <= point.y <= max(@from.y, @to.y)
    and @side_of(point.spot()) == 0
}

proof fn spanned_point_is_on_segment(segment: Segment, point: Point) {
  require segment.spans(point)
  claim segment.has(point.spot())

  (from, to) = (segment.from, segment.to)
  if from.x != to.x {
    prove segment.at(Blend { first: (to.x - point.x).abs(), second: (point.x - from.x).abs() })
      .coincides_with(point.spot())
  } else if from.y != to.y {
    prove segment.at(Blend { first: (to.y - point.y).abs(), second: (point.y - from.y).abs() })
      .coincides_with(point.spot())
  } else {
    prove segment.at(Blend { first: 1, second: 0 }).coincides_with(point.spot())
  }
}

proof fn point_on_segment_is_spanned(segment: Segment, point: Point, blend: Blend) {
  require segment.at(blend).coincides_with(point.spot())
  claim segment.spans(point)

  average_is_between(segment.from.x, segment.to.x, point.x, blend)
  average_is_between(segment.from.y, segment.to.y, point.y, blend)
}

proof fn average_is_between(first: Int, second: Int, average: Int, blend: Blend) {
  require blend.first * first + blend.second * second == average * (blend.first + blend.second)
  claim min(first, second) <= average <= max(first, second)
}

pub proof fn side_is_averaged(line: Segment, first: Spot, second: Spot, blend: Blend) {
  claim line.side_of(between(first, second, blend))
    == blend.first * line.side_of(first) + blend.second * line.side_of(second)
}

pub proof fn same_spot_has_same_side(line: Segment, spot: Spot, same: Spot) {
  require spot.coincides_with(same)
  claim (line.side_of(spot) < 0) == (line.side_of(same) < 0)

  prove line.side_of(spot) * same.scale == line.side_of(same) * spot.scale
}

pub proof fn segment_keeps_to_a_side(line: Segment, segment: Segment, spot: Spot) {
  require line.side_of(segment.from.spot()) >= 0 and line.side_of(segment.to.spot()) >= 0
  claim if segment.has(spot) { line.side_of(spot) >= 0 }

  prove every blend: Blend {
    if segment.at(blend).coincides_with(spot) { line.side_of(spot) >= 0 }
  } by {
    side_is_averaged(line, segment.from.spot(), segment.to.spot(), blend)
    same_spot_has_same_side(line, segment.at(blend), spot)
  }
}

pub proof fn segment_stays_in_bounds(bounds: Bounds, segment: Segment, blend: Blend) {
  require bounds.contains(segment.from) and bounds.contains(segment.to)
  claim bounds.has(segment.at(blend))
}

pub proof fn bounds_keep_to_a_side(
  bounds: Bounds,
  frame: Polygon,
  line: Segment,
  point: Point,
  limit: Int,
) {
  require bounds.is_outlined_by(frame) and bounds.contains(point)
  require every corner in frame.corners { line.side_of(corner.spot()) < limit }
  claim line.side_of(point.spot()) < limit

  (dx, dy) = (line.to.x - line.from.x, line.to.y - line.from.y)
  farthest = frame.corners[
    if dx >= 0 {
      if dy >= 0 { 3 } else { 2 }
    } else if dy >= 0 {
      0
    } else {
      1
    }
  ]
  prove dx * (farthest.y - point.y) >= 0 and dy * (point.x - farthest.x) >= 0
}

// An upright rectangle has just the spots that are within its extent each way.
pub proof fn rectangle_has_its_bounds(bounds: Bounds, frame: Polygon, spot: Spot) {
  require bounds.is_outlined_by(frame)
  claim frame.has(spot) == bounds.has(spot)

  prove every corner in 0..4 {
    frame.edge(corner).has(spot) == Bounds.around(frame.edge(corner)).has(spot)
  } by {
    upright_segment_has_its_bounds(frame.edge(corner), spot)
  }

  // Only the upright edges add to the winding, and they cancel unless the spot is between them.
  (left, right) = (frame.edge(0), frame.edge(2))
  upright_segment_passes(left, spot)
  upright_segment_passes(right, spot)
  mul_monotonic(bounds.low.x, bounds.high.x, spot.scale)
  mul_monotonic(bounds.low.y, bounds.high.y, spot.scale)
}

spec fn Bounds.around(segment: Segment) -> Bounds {
  if segment.from.x + segment.from.y <= segment.to.x + segment.to.y {
    Bounds { low: segment.from, high: segment.to }
  } else {
    Bounds { low: segment.to, high: segment.from }
  }
}

proof fn upright_segment_passes(segment: Segment, spot: Spot) {
  require segment.from.x == segment.to.x
  claim if segment.from.y < segment.to.y {
    (segment.side_of(spot) > 0) == (spot.x < segment.from.x * spot.scale)
  }

  claim if segment.from.y > segment.to.y {
    (segment.side_of(spot) < 0) == (spot.x < segment.from.x * spot.scale)
  }
}

proof fn upright_segment_has_its_bounds(segment: Segment, spot: Spot) {
  require segment.from.x == segment.to.x or segment.from.y == segment.to.y
  claim segment.has(spot) == Bounds.around(segment).has(spot)

  (from, to, bounds) = (segment.from, segment.to, Bounds.around(segment))
  if not bounds.has(spot) {
    prove every blend: Blend { not segment.at(blend).coincides_with(spot) } by {
      segment_stays_in_bounds(bounds, segment, blend)
      same_spot_is_in_bounds(bounds, segment.at(blend), spot)
    }
  } else if from.x != to.x {
    prove segment.at(Blend {
      first: (to.x * spot.scale - spot.x).abs(),
      second: (spot.x - from.x * spot.scale).abs(),
    }).coincides_with(spot)
  } else if from.y != to.y {
    prove segment.at(Blend {
      first: (to.y * spot.scale - spot.y).abs(),
      second: (spot.y - from.y * spot.scale).abs(),
    }).coincides_with(spot)
  } else {
    prove segment.at(Blend { first: 1, second: 0 }).coincides_with(spot)
  }
}

proof fn same_spot_is_in_bounds(bounds: Bounds, spot: Spot, same: Spot) {
  require bounds.has(spot)
  claim if spot.coincides_with(same) { bounds.has(same) }
}

proof fn square_grows(root: Int, limit: Int) {
  require limit >= 0
  claim (root * root <= limit * limit) == (-limit <= root <= limit)
}

proof fn circle_stays_in_bounds(circle: Circle) {
  claim every spot: Spot {
    if circle.has(spot) {
      (spot.x - circle.centre.x * spot.scale).abs() <= circle.radius * spot.scale
        and (spot.y - circle.centre.y * spot.scale).abs() <= circle.radius * spot.scale
    }
  } by {
    square_grows(spot.x - circle.centre.x * spot.scale, circle.radius * spot.scale)
    square_grows(spot.y - circle.centre.y * spot.scale, circle.radius * spot.scale)
  }
}

spec fn square_keeps_to(circle: Circle, bounds: Bounds) -> Bool {
  Circle { centre, radius } = circle
  bounds.low.x + radius <= centre.x <= bounds.high.x - radius
    and bounds.low.y + radius <= centre.y <= bounds.high.y - radius
}

proof fn circle_keeps_to_its_square(circle: Circle, bounds: Bounds) {
  claim Shape.circle(circle).keeps_to(bounds) == square_keeps_to(circle, bounds)

  (shape, x, y, radius) = (Shape.circle(circle), circle.centre.x, circle.centre.y, circle.radius)
  if square_keeps_to(circle, bounds) {
    circle_stays_in_bounds(circle)
  } else {
    // The circle touches each side of its square.
    prove shape.has(Spot { x: x - radius, y, scale: 1 })
    prove shape.has(Spot { x: x + radius, y, scale: 1 })
    prove shape.has(Spot { x, y: y - radius, scale: 1 })
    prove shape.has(Spot { x, y: y + radius, scale: 1 })
  }
}

proof fn polygon_keeps_to_its_corners(polygon: Polygon, bounds: Bounds) {
  claim Shape.polygon(polygon).keeps_to(bounds)
    == every corner in polygon.corners { bounds.contains(corner) }

  if every corner in polygon.corners { bounds.contains(corner) } {
    polygon_stays_in_bounds(polygon, bounds)
  } else {
    prove every at, corner in polygon.corners { Shape.polygon(polygon).has(corner.spot()) } by {
      spanned_point_is_on_segment(polygon.edge(at), corner)
    }
  }
}

proof fn polygon_stays_in_bounds(polygon: Polygon, bounds: Bounds) {
  require every corner in polygon.corners { bounds.contains(corner) }
  claim every spot: Spot {
    if not bounds.has(spot) { not polygon.has(spot) }
  } by {
    outline_stays_in_bounds(polygon, bounds, spot)
    passings_cancel_outside(polygon, bounds, spot, polygon.corners.size)
  }
}

proof fn outline_stays_in_bounds(polygon: Polygon, bounds: Bounds, spot: Spot) {
  require every corner in polygon.corners { bounds.contains(corner) }
  claim if polygon.outline_has(spot) { bounds.has(spot) }

  prove every corner in 0..polygon.corners.size {
    every blend: Blend {
      if polygon.edge(corner).at(blend).coincides_with(spot) { bounds.has(spot) }
    }
  } by {
    segment_stays_in_bounds(bounds, polygon.edge(corner), blend)
    same_spot_is_in_bounds(bounds, polygon.edge(corner).at(blend), spot)
  }
}

// Outside the bounds, edges pass a spot's right only if it's to the left of them all. They then
// pass whenever they go from below it to above it or back, which evens out round the outline.
proof fn passings_cancel_outside(polygon: Polygon, bounds: Bounds, spot: Spot, count: Int) {
  require every corner in polygon.corners { bounds.contains(corner) }
  require not bounds.has(spot) and 1 <= count <= polygon.corners.size
  claim polygon.winding(spot, count)
    == level_of(polygon.corners[count - 1], bounds, spot)
      - level_of(polygon.corners[polygon.corners.size - 1], bounds, spot)

  passing_outside(polygon.edge(count - 1), bounds, spot)
  if count > 1 { passings_cancel_outside(polygon, bounds, spot, count - 1) }
}

spec fn level_of(corner: Point, bounds: Bounds, spot: Spot) -> Int {
  if spot.x < bounds.low.x * spot.scale and spot.y < corner.y * spot.scale { 1 } else { 0 }
}

proof fn passing_outside(edge: Segment, bounds: Bounds, spot: Spot) {
  require bounds.contains(edge.from) and bounds.contains(edge.to) and not bounds.has(spot)
  claim edge.passing(spot) == level_of(edge.to, bounds, spot) - level_of(edge.from, bounds, spot)

  (start, end) = (edge.from.y * spot.scale - spot.y, edge.to.y * spot.scale - spot.y)
  (first, last) = (edge.from.x * spot.scale - spot.x, edge.to.x * spot.scale - spot.x)

  // Measured from the spot, the ends say which side of the edge it's on.
  prove edge.side_of(spot) * spot.scale == first * end - last * start
  signs_agree(edge.side_of(spot), spot.scale, first, end, last, start)
}
