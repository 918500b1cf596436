// Lemmas about being on a segment, on one side of a line, and in a rectangle.
part of geometry

// Whether the point is on the segment's line, and within its extent each way.
spec fn Segment.spans(self, point: Point) -> Bool {
  min(@from.x, @to.x) <= point.x <= max(@from.x, @to.x)
    and min(@from.y, @to.y) <= point.y <= max(@from.y, @to.y)
    and @side_of(point.place()) == 0
}

proof fn spanned_point_is_on_segment(segment: Segment, point: Point) {
  require segment.spans(point)
  claim segment.has(point.place())

  (from, to) = (segment.from, segment.to)
  if from.x != to.x {
    prove segment.at(Blend { first: (to.x - point.x).abs(), second: (point.x - from.x).abs() })
      .coincides_with(point.place())
  } else if from.y != to.y {
    prove segment.at(Blend { first: (to.y - point.y).abs(), second: (point.y - from.y).abs() })
      .coincides_with(point.place())
  } else {
    prove segment.at(Blend { first: 1, second: 0 }).coincides_with(point.place())
  }
}

proof fn point_on_segment_is_spanned(segment: Segment, point: Point, blend: Blend) {
  require segment.at(blend).coincides_with(point.place())
  claim segment.spans(point)

  average_is_between(segment.from.x, segment.to.x, point.x, blend)
  average_is_between(segment.from.y, segment.to.y, point.y, blend)
}

proof fn average_is_between(first: Int, second: Int, average: Int, blend: Blend) {
  require blend.first * first + blend.second * second == average * (blend.first + blend.second)
  claim min(first, second) <= average <= max(first, second)
}

pub proof fn side_is_averaged(line: Segment, first: Place, second: Place, blend: Blend) {
  claim line.side_of(between(first, second, blend))
    == blend.first * line.side_of(first) + blend.second * line.side_of(second)
}

pub proof fn same_place_has_same_side(line: Segment, place: Place, same: Place) {
  require place.coincides_with(same)
  claim (line.side_of(place) < 0) == (line.side_of(same) < 0)

  prove line.side_of(place) * same.scale == line.side_of(same) * place.scale
}

pub proof fn segment_keeps_to_a_side(line: Segment, segment: Segment, place: Place) {
  require line.side_of(segment.from.place()) >= 0 and line.side_of(segment.to.place()) >= 0
  claim if segment.has(place) { line.side_of(place) >= 0 }

  prove every blend: Blend {
    if segment.at(blend).coincides_with(place) { line.side_of(place) >= 0 }
  } by {
    side_is_averaged(line, segment.from.place(), segment.to.place(), blend)
    same_place_has_same_side(line, segment.at(blend), place)
  }
}

pub spec fn Bounds.has(self, place: Place) -> Bool {
  @low.x * place.scale <= place.x <= @high.x * place.scale
    and @low.y * place.scale <= place.y <= @high.y * place.scale
}

pub proof fn segment_stays_in_bounds(bounds: Bounds, segment: Segment, blend: Blend) {
  require bounds.contains(segment.from) and bounds.contains(segment.to)
  claim bounds.has(segment.at(blend))
}

pub proof fn bounds_keep_to_a_side(
  bounds: Bounds,
  frame: Polygon,
  line: Segment,
  point: Point,
  limit: Int,
) {
  require bounds.is_outlined_by(frame) and bounds.contains(point)
  require every corner in frame.corners { line.side_of(corner.place()) < limit }
  claim line.side_of(point.place()) < limit

  (dx, dy) = (line.to.x - line.from.x, line.to.y - line.from.y)
  farthest = frame.corners[
    if dx >= 0 {
      if dy >= 0 { 3 } else { 2 }
    } else if dy >= 0 {
      0
    } else {
      1
    }
  ]
  prove dx * (farthest.y - point.y) >= 0 and dy * (point.x - farthest.x) >= 0
}

// An upright rectangle has just the places that are within its extent each way.
pub proof fn rectangle_has_its_bounds(bounds: Bounds, frame: Polygon, place: Place) {
  require bounds.is_outlined_by(frame)
  claim frame.has(place) == bounds.has(place)

  prove every corner in 0..4 {
    frame.edge(corner).has(place) == Bounds.around(frame.edge(corner)).has(place)
  } by {
    upright_segment_has_its_bounds(frame.edge(corner), place)
  }

  // Only the upright edges add to the winding, and they cancel unless the place is between them.
  (left, right) = (frame.edge(0), frame.edge(2))
  upright_segment_passes(left, place)
  upright_segment_passes(right, place)
  mul_monotonic(bounds.low.x, bounds.high.x, place.scale)
  mul_monotonic(bounds.low.y, bounds.high.y, place.scale)
}

spec fn Bounds.around(segment: Segment) -> Bounds {
  if segment.from.x + segment.from.y <= segment.to.x + segment.to.y {
    Bounds { low: segment.from, high: segment.to }
  } else {
    Bounds { low: segment.to, high: segment.from }
  }
}

proof fn upright_segment_passes(segment: Segment, place: Place) {
  require segment.from.x == segment.to.x
  claim if segment.from.y < segment.to.y {
    (segment.side_of(place) > 0) == (place.x < segment.from.x * place.scale)
  }

  claim if segment.from.y > segment.to.y {
    (segment.side_of(place) < 0) == (place.x < segment.from.x * place.scale)
  }
}

proof fn upright_segment_has_its_bounds(segment: Segment, place: Place) {
  require segment.from.x == segment.to.x or segment.from.y == segment.to.y
  claim segment.has(place) == Bounds.around(segment).has(place)

  (from, to, bounds) = (segment.from, segment.to, Bounds.around(segment))
  if not bounds.has(place) {
    prove every blend: Blend { not segment.at(blend).coincides_with(place) } by {
      segment_stays_in_bounds(bounds, segment, blend)
      same_place_is_in_bounds(bounds, segment.at(blend), place)
    }
  } else if from.x != to.x {
    prove segment.at(Blend {
      first: (to.x * place.scale - place.x).abs(),
      second: (place.x - from.x * place.scale).abs(),
    }).coincides_with(place)
  } else if from.y != to.y {
    prove segment.at(Blend {
      first: (to.y * place.scale - place.y).abs(),
      second: (place.y - from.y * place.scale).abs(),
    }).coincides_with(place)
  } else {
    prove segment.at(Blend { first: 1, second: 0 }).coincides_with(place)
  }
}

proof fn same_place_is_in_bounds(bounds: Bounds, place: Place, same: Place) {
  require bounds.has(place)
  claim if place.coincides_with(same) { bounds.has(same) }
}

proof fn square_grows(root: Int, limit: Int) {
  require limit >= 0
  claim (root * root <= limit * limit) == (-limit <= root <= limit)
}

proof fn circle_stays_in_bounds(circle: Circle) {
  claim every place: Place {
    if circle.has(place) {
      (place.x - circle.centre.x * place.scale).abs() <= circle.radius * place.scale
        and (place.y - circle.centre.y * place.scale).abs() <= circle.radius * place.scale
    }
  } by {
    square_grows(place.x - circle.centre.x * place.scale, circle.radius * place.scale)
    square_grows(place.y - circle.centre.y * place.scale, circle.radius * place.scale)
  }
}

pub spec fn Shape.keeps_to(self, bounds: Bounds) -> Bool {
  every place: Place {
    if @has(place) { bounds.has(place) }
  }
}

spec fn square_keeps_to(circle: Circle, bounds: Bounds) -> Bool {
  Circle { centre, radius } = circle
  bounds.low.x + radius <= centre.x <= bounds.high.x - radius
    and bounds.low.y + radius <= centre.y <= bounds.high.y - radius
}

proof fn circle_keeps_to_its_square(circle: Circle, bounds: Bounds) {
  claim Shape.circle(circle).keeps_to(bounds) == square_keeps_to(circle, bounds)

  (shape, x, y, radius) = (Shape.circle(circle), circle.centre.x, circle.centre.y, circle.radius)
  if square_keeps_to(circle, bounds) {
    circle_stays_in_bounds(circle)
  } else {
    // The circle touches each side of its square.
    prove shape.has(Place { x: x - radius, y, scale: 1 })
    prove shape.has(Place { x: x + radius, y, scale: 1 })
    prove shape.has(Place { x, y: y - radius, scale: 1 })
    prove shape.has(Place { x, y: y + radius, scale: 1 })
  }
}

proof fn polygon_keeps_to_its_corners(polygon: Polygon, bounds: Bounds) {
  claim Shape.polygon(polygon).keeps_to(bounds)
    == every corner in polygon.corners { bounds.contains(corner) }

  if every corner in polygon.corners { bounds.contains(corner) } {
    polygon_stays_in_bounds(polygon, bounds)
  } else {
    prove every at, corner in polygon.corners { Shape.polygon(polygon).has(corner.place()) } by {
      spanned_point_is_on_segment(polygon.edge(at), corner)
    }
  }
}

proof fn polygon_stays_in_bounds(polygon: Polygon, bounds: Bounds) {
  require every corner in polygon.corners { bounds.contains(corner) }
  claim every place: Place {
    if not bounds.has(place) { not polygon.has(place) }
  } by {
    outline_stays_in_bounds(polygon, bounds, place)
    passings_cancel_outside(polygon, bounds, place, polygon.corners.size)
  }
}

proof fn outline_stays_in_bounds(polygon: Polygon, bounds: Bounds, place: Place) {
  require every corner in polygon.corners { bounds.contains(corner) }
  claim if polygon.outline_has(place) { bounds.has(place) }

  prove every corner in 0..polygon.corners.size {
    every blend: Blend {
      if polygon.edge(corner).at(blend).coincides_with(place) { bounds.has(place) }
    }
  } by {
    segment_stays_in_bounds(bounds, polygon.edge(corner), blend)
    same_place_is_in_bounds(bounds, polygon.edge(corner).at(blend), place)
  }
}

// Outside the bounds, edges pass a place's right only if it's to the left of them all. They then
// pass whenever they go from below it to above it or back, which evens out round the outline.
proof fn passings_cancel_outside(polygon: Polygon, bounds: Bounds, place: Place, count: Int) {
  require every corner in polygon.corners { bounds.contains(corner) }
  require not bounds.has(place) and 1 <= count <= polygon.corners.size
  claim polygon.winding(place, count)
    == level_of(polygon.corners[count - 1], bounds, place)
      - level_of(polygon.corners[polygon.corners.size - 1], bounds, place)

  passing_outside(polygon.edge(count - 1), bounds, place)
  if count > 1 { passings_cancel_outside(polygon, bounds, place, count - 1) }
}

spec fn level_of(corner: Point, bounds: Bounds, place: Place) -> Int {
  if place.x < bounds.low.x * place.scale and place.y < corner.y * place.scale { 1 } else { 0 }
}

proof fn passing_outside(edge: Segment, bounds: Bounds, place: Place) {
  require bounds.contains(edge.from) and bounds.contains(edge.to) and not bounds.has(place)
  claim edge.passing(place) == level_of(edge.to, bounds, place) - level_of(edge.from, bounds, place)

  (start, end) = (edge.from.y * place.scale - place.y, edge.to.y * place.scale - place.y)
  (first, last) = (edge.from.x * place.scale - place.x, edge.to.x * place.scale - place.x)

  // Measured from the place, the ends say which side of the edge it's on.
  prove edge.side_of(place) * place.scale == first * end - last * start
  signs_agree(edge.side_of(place), place.scale, first, end, last, start)
}
