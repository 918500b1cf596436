// Proves that the distance to a shape is the true one, rounded down.
part of geometry

pub proof fn less_is_at_least_too(shape: Shape, point: Point, less: Int, more: Int) {
  require 0 <= less <= more and shape.is_at_least(more, point)
  claim shape.is_at_least(less, point)
}

proof fn circle_is_at(circle: Circle, point: Point, distance: Int) {
  require distance >= 0
  require (circle.radius + distance) * (circle.radius + distance)
    <= point.spot().gap_to(circle.centre)
  require point.spot().gap_to(circle.centre)
    < (circle.radius + distance + 1) * (circle.radius + distance + 1)
  claim Shape.circle(circle).is_at(distance, point)

  prove every spot: Spot {
    if circle.has(spot) { not spot.is_nearer_than(distance, point) }
  } by {
    circle_is_no_nearer(circle, point, distance, spot)
  }

  // This spot is on the line from the centre to the point.
  (radius, more) = (circle.radius, distance + 1)
  near = between(circle.centre.spot(), point.spot(), Blend { first: more, second: radius })
  gap = point.spot().gap_to(circle.centre)
  prove near.gap_to(circle.centre) == gap * (radius * radius)
  prove near.gap_to(point) == gap * (more * more)
  mul_monotonic(gap + 1, near.scale * near.scale, radius * radius)

  // It's in the circle, and shows that a millimetre more would be too much.
  prove Shape.circle(circle).has(near) and near.is_nearer_than(more, point)
}

proof fn circle_is_no_nearer(circle: Circle, point: Point, distance: Int, spot: Spot) {
  require distance >= 0 and circle.has(spot)
  require (circle.radius + distance) * (circle.radius + distance)
    <= point.spot().gap_to(circle.centre)
  claim not spot.is_nearer_than(distance, point)

  scale = spot.scale
  mul_monotonic(
    (circle.radius + distance) * (circle.radius + distance),
    point.spot().gap_to(circle.centre),
    scale * scale,
  )
  triangle_inequality(
    spot.x - circle.centre.x * scale,
    spot.y - circle.centre.y * scale,
    point.x * scale - spot.x,
    point.y * scale - spot.y,
    circle.radius * scale,
    distance * scale,
  )
}

// If a step of at most `first` and then one of (dx, dy) get `first + second` away, the second step
// is at least `second` long.
proof fn triangle_inequality(x: Int, y: Int, dx: Int, dy: Int, first: Int, second: Int) {
  require first > 0 and second >= 0 and norm(x, y) <= first * first
  require (first + second) * (first + second) <= norm(x + dx, y + dy)
  claim second * second <= norm(dx, dy)

  total = first + second
  prove total * (second * norm(x, y) + first * norm(dx, dy))
    == first * second * norm(x + dx, y + dy)
      + norm(second * x - first * dx, second * y - first * dy)
  mul_monotonic(total * total, norm(x + dx, y + dy), first * second)
}

proof fn polygon_is_at(polygon: Polygon, point: Point, distance: Int) {
  require distance >= 0 and not polygon.has(point.spot())
  require every corner in 0..polygon.corners.size {
    distance * distance <= squared_gap(polygon.edge(corner), point)
  }

  require any corner in 0..polygon.corners.size {
    squared_gap(polygon.edge(corner), point) < (distance + 1) * (distance + 1)
  }

  claim Shape.polygon(polygon).is_at(distance, point)

  prove every corner in 0..polygon.corners.size {
    every spot: Spot {
      if polygon.edge(corner).has(spot) { not spot.is_nearer_than(distance, point) }
    }
  } by {
    edge_is_no_nearer(polygon.edge(corner), point, distance)
  }

  prove every spot: Spot {
    if polygon.has(spot) { not spot.is_nearer_than(distance, point) }
  } by {
    line_into_polygon_meets_outline(polygon, point, spot)
    prove every blend: Blend {
      if spot.is_nearer_than(distance, point) {
        between(point.spot(), spot, blend).is_nearer_than(distance, point)
      }
    } by {
      spot_on_the_way_is_nearer(point, spot, blend, distance)
    }
  }

  prove every corner in 0..polygon.corners.size {
    if squared_gap(polygon.edge(corner), point) < (distance + 1) * (distance + 1) {
      not Shape.polygon(polygon).is_at_least(distance + 1, point)
    }
  } by {
    edge = polygon.edge(corner)
    near = edge.at(nearest_blend(edge, point))
    nearest_spot_is_near(edge, point, distance + 1)
    prove near.coincides_with(near)
  }
}

proof fn spot_on_the_way_is_nearer(point: Point, goal: Spot, blend: Blend, distance: Int) {
  require goal.is_nearer_than(distance, point)
  claim between(point.spot(), goal, blend).is_nearer_than(distance, point)

  spot = between(point.spot(), goal, blend)
  (part, squared) = (blend.second * goal.scale, distance * distance)
  prove spot.gap_to(point) == goal.gap_to(point) * (blend.second * blend.second)
  prove squared > 0
  if blend.second > 0 {
    mul_monotonic(
      goal.gap_to(point) + 1,
      squared * goal.scale * goal.scale,
      blend.second * blend.second,
    )
    prove part * part <= spot.scale * spot.scale
  }
}

spec fn nearest_blend(segment: Segment, point: Point) -> Blend {
  (dx, dy) = (segment.to.x - segment.from.x, segment.to.y - segment.from.y)
  along = dx * (point.x - segment.from.x) + dy * (point.y - segment.from.y)
  if along <= 0 { return Blend { first: 1, second: 0 } }
  if along >= norm(dx, dy) { return Blend { first: 0, second: 1 } }
  Blend { first: norm(dx, dy) - along, second: along }
}

proof fn nearest_spot_is_near(segment: Segment, point: Point, distance: Int) {
  require squared_gap(segment, point) < distance * distance
  claim segment.at(nearest_blend(segment, point)).is_nearer_than(distance, point)

  (dx, dy) = (segment.to.x - segment.from.x, segment.to.y - segment.from.y)
  (x, y) = (point.x - segment.from.x, point.y - segment.from.y)
  if 0 < dx * x + dy * y < norm(dx, dy) {
    area = dx * y - dy * x
    foot = segment.at(nearest_blend(segment, point))
    norm_of_normal(foot.x - point.x * foot.scale, foot.y - point.y * foot.scale, area, dx, dy)
    quotient_is_nearly_whole(area * area, norm(dx, dy), distance * distance)
  }
}

proof fn norm_of_normal(x: Int, y: Int, factor: Int, dx: Int, dy: Int) {
  require x == factor * dy and y == -factor * dx
  claim norm(x, y) == factor * factor * norm(dx, dy)
}

proof fn quotient_is_nearly_whole(dividend: Int, divisor: Int, limit: Int) {
  require dividend >= 0 and divisor > 0 and dividend / divisor < limit
  claim dividend * divisor < limit * divisor * divisor
}

proof fn edge_is_no_nearer(edge: Segment, point: Point, distance: Int) {
  require distance * distance <= squared_gap(edge, point)
  claim every spot: Spot {
    if edge.has(spot) { not spot.is_nearer_than(distance, point) }
  }

  prove every blend: Blend { not edge.at(blend).is_nearer_than(distance, point) } by {
    (part, whole) = (blend.second, blend.first + blend.second)
    no_spot_on_a_segment_is_nearer(edge, point, part, whole)
    less_is_clear_too(point, edge, part, whole, distance * distance, squared_gap(edge, point))
  }

  prove every spot: Spot {
    if edge.has(spot) { not spot.is_nearer_than(distance, point) }
  } by {
    prove every blend: Blend {
      if edge.at(blend).coincides_with(spot) { not spot.is_nearer_than(distance, point) }
    } by {
      same_spot_is_no_nearer(edge.at(blend), spot, point, distance)
    }
  }
}

proof fn same_spot_is_no_nearer(spot: Spot, same: Spot, point: Point, distance: Int) {
  require spot.coincides_with(same) and not spot.is_nearer_than(distance, point)
  claim not same.is_nearer_than(distance, point)

  divide_through(
    distance * distance,
    same.scale * same.scale,
    spot.scale * spot.scale,
    spot.gap_to(point),
    same.gap_to(point),
  )
}

proof fn less_is_clear_too(
  point: Point,
  segment: Segment,
  part: Int,
  whole: Int,
  less: Int,
  more: Int,
) {
  require less <= more and is_clear_of(point, segment, part, whole, more)
  claim is_clear_of(point, segment, part, whole, less)
}

// Whether the point is at least the square root of `squared` from the spot that's `part / whole`
// of the way along the segment. Both sides are multiplied by `whole` squared, to keep them exact.
spec fn is_clear_of(point: Point, segment: Segment, part: Int, whole: Int, squared: Int) -> Bool {
  across = whole * (point.x - segment.from.x) - part * (segment.to.x - segment.from.x)
  up = whole * (point.y - segment.from.y) - part * (segment.to.y - segment.from.y)
  squared * whole * whole <= across * across + up * up
}

proof fn no_spot_on_a_segment_is_nearer(segment: Segment, point: Point, part: Int, whole: Int) {
  require 0 <= part <= whole
  claim is_clear_of(point, segment, part, whole, squared_gap(segment, point))

  (dx, dy) = (segment.to.x - segment.from.x, segment.to.y - segment.from.y)
  (x, y) = (point.x - segment.from.x, point.y - segment.from.y)
  if dx * x + dy * y <= 0 {
    nearest_is_the_end(x, y, dx, dy, part, whole)
  } else if dx * x + dy * y >= dx * dx + dy * dy {
    nearest_is_the_end(x - dx, y - dy, -dx, -dy, whole - part, whole)
  } else {
    area = dx * y - dy * x
    quotient_is_rounded_down(area, norm(dx, dy))
    nearest_is_square_on(x, y, dx, dy, part, whole, squared_gap(segment, point))
  }
}

// Moving along (dx, dy), which leads away from (x, y), gets no nearer to it.
proof fn nearest_is_the_end(x: Int, y: Int, dx: Int, dy: Int, part: Int, whole: Int) {
  require part >= 0 and whole >= 0 and dx * x + dy * y <= 0
  claim norm(x, y) * whole * whole <= norm(whole * x - part * dx, whole * y - part * dy)

  prove norm(part * dx, part * dy) >= 0
}

// No spot on the line along (dx, dy) is nearer to (x, y) than the foot of the perpendicular.
proof fn nearest_is_square_on(
  x: Int,
  y: Int,
  dx: Int,
  dy: Int,
  part: Int,
  whole: Int,
  squared: Int,
) {
  require norm(dx, dy) > 0
  require squared * norm(dx, dy) <= (dx * y - dy * x) * (dx * y - dy * x)
  claim squared * whole * whole <= norm(whole * x - part * dx, whole * y - part * dy)

  (across, up) = (whole * x - part * dx, whole * y - part * dy)
  area = dx * y - dy * x
  along = dx * across + dy * up

  // By Pythagoras, the distance splits into a part across the line and a part along it.
  prove norm(across, up) * norm(dx, dy) == area * area * whole * whole + along * along
  prove along * along >= 0
  divide_through(squared, whole * whole, norm(dx, dy), area * area, norm(across, up))
}

proof fn divide_through(squared: Int, factor: Int, divisor: Int, middle: Int, bound: Int) {
  require factor >= 0 and divisor > 0
  require squared * divisor <= middle and middle * factor <= bound * divisor
  claim squared * factor <= bound
}

proof fn quotient_is_rounded_down(root: Int, divisor: Int) {
  require divisor > 0
  claim 0 <= root * root / divisor and root * root / divisor * divisor <= root * root
}

pub proof fn distance_is_unique(shape: Shape, point: Point, one: Int, other: Int) {
  require shape.is_at(one, point) and shape.is_at(other, point)
  claim one == other

  if one != other {
    less_is_at_least_too(shape, point, min(one, other) + 1, max(one, other))
  }
}

// A move of at most `moved` gets at most that much nearer to a shape.
pub proof fn moving_gains_little(shape: Shape, from: Point, to: Point, left: Int, moved: Int) {
  require left >= 0 and moved > 0 and shape.is_at_least(left + moved, from)
  require to.spot().gap_to(from) <= moved * moved
  claim shape.is_at_least(left, to)

  prove every spot: Spot {
    if shape.has(spot) { not spot.is_nearer_than(left, to) }
  } by {
    scale = spot.scale
    mul_monotonic(to.spot().gap_to(from), moved * moved, scale * scale)
    triangle_inequality(
      (to.x - from.x) * scale,
      (to.y - from.y) * scale,
      spot.x - to.x * scale,
      spot.y - to.y * scale,
      moved * scale,
      left * scale,
    )
  }
}
