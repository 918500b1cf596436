// Lemmas about where a run comes nearest to a fence, and where it's in a shape.
part of geometry

// A run that lies within another has a spot, and all of its spots are on the other.
pub proof fn part_of_run_is_on_it(run: Run, part: Run) {
  require run.bounds().contains(part.from) and run.bounds().contains(part.to)
  claim part.has(part.from.spot())
  claim every spot: Spot {
    if part.has(spot) { run.has(spot) }
  } by {
    run_has_its_bounds(run, spot)
    run_has_its_bounds(part, spot)

    // The same reason holds for each side of the bounds.
    mul_monotonic(run.bounds().low.x, part.bounds().low.x, spot.scale)
    mul_monotonic(run.bounds().low.y, part.bounds().low.y, spot.scale)
    mul_monotonic(part.bounds().high.x, run.bounds().high.x, spot.scale)
    mul_monotonic(part.bounds().high.y, run.bounds().high.y, spot.scale)
  }
}

proof fn run_has_its_bounds(run: Run, spot: Spot) {
  claim run.has(spot) == run.bounds().has(spot)

  upright_segment_has_its_bounds(run, spot)
}

proof fn gap_says_how_near(segment: Segment, point: Point, distance: Int) {
  claim segment.is_at_least(distance, point) == (squared_gap(segment, point) >= distance * distance)

  if squared_gap(segment, point) >= distance * distance {
    edge_is_no_nearer(segment, point, distance)
  } else {
    nearest_spot_is_near(segment, point, distance)
  }
}

proof fn run_is_all_in_or_all_out(polygon: Polygon, run: Run) {
  require every corner in 0..polygon.corners.size { not meet(polygon.edge(corner), run) }
  claim Shape.polygon(polygon).touches(run) == polygon.has(run.from.spot())
  claim every point: Point {
    if run.has(point.spot()) and polygon.has(run.from.spot()) { polygon.has(point.spot()) }
  }

  ends_are_on_segment(run)
  prove every viewer: Point, goal: Spot {
    if run.has(viewer.spot()) and run.has(goal) and polygon.has(goal) { polygon.has(viewer.spot()) }
  } by {
    if not polygon.has(viewer.spot()) { line_into_polygon_meets_outline(polygon, viewer, goal) }
    prove every blend: Blend { run.has(between(viewer.spot(), goal, blend)) } by {
      run_has_what_is_between(run, viewer.spot(), goal, blend)
    }
  }
}

proof fn run_has_what_is_between(run: Run, first: Spot, second: Spot, blend: Blend) {
  require run.has(first) and run.has(second)
  claim run.has(between(first, second, blend))

  run_has_its_bounds(run, first)
  run_has_its_bounds(run, second)
  run_has_its_bounds(run, between(first, second, blend))
  Bounds { low, high } = run.bounds()
  blend_stays_in_range(low.x, high.x, first.x, first.scale, second.x, second.scale, blend)
  blend_stays_in_range(low.y, high.y, first.y, first.scale, second.y, second.scale, blend)
}

proof fn blend_stays_in_range(
  low: Int,
  high: Int,
  a: Int,
  a_scale: Int,
  b: Int,
  b_scale: Int,
  blend: Blend,
) {
  require low * a_scale <= a <= high * a_scale and low * b_scale <= b <= high * b_scale
  claim low * (blend.first * a_scale + blend.second * b_scale)
    <= blend.first * a + blend.second * b
    <= high * (blend.first * a_scale + blend.second * b_scale)
}

proof fn circle_has_what_is_between(circle: Circle, run: Run) {
  claim every point: Point {
    if circle.has(run.from.spot()) and circle.has(run.to.spot()) and run.has(point.spot()) {
      circle.has(point.spot())
    }
  } by {
    run_has_its_bounds(run, point.spot())
    (x, y) = (circle.centre.x, circle.centre.y)
    shorter_has_less_norm(point.x - x, point.y - y, run.from.x - x, run.from.y - y, 1)
    shorter_has_less_norm(point.x - x, point.y - y, run.to.x - x, run.to.y - y, 1)
  }
}

proof fn shorter_has_less_norm(x: Int, y: Int, long_x: Int, long_y: Int, scale: Int) {
  claim if (x * scale).abs() <= long_x.abs() and (y * scale).abs() <= long_y.abs() {
    norm(x, y) * scale * scale <= norm(long_x, long_y)
  }

  square_grows(x * scale, long_x.abs())
  square_grows(y * scale, long_y.abs())
}

proof fn circle_touches_at_nearest(circle: Circle, run: Run, nearest: Point) {
  require nearest == run.bounds().nearest_to(circle.centre)
  claim Shape.circle(circle).touches(run) == circle.has(nearest.spot())

  run_has_its_bounds(run, nearest.spot())
  (centre, bounds) = (circle.centre, run.bounds())
  prove every spot: Spot {
    if run.has(spot) and circle.has(spot) { circle.has(nearest.spot()) }
  } by {
    run_has_its_bounds(run, spot)
    clamped_is_nearest(centre.x, bounds.low.x, bounds.high.x, nearest.x, spot.x, spot.scale)
    clamped_is_nearest(centre.y, bounds.low.y, bounds.high.y, nearest.y, spot.y, spot.scale)
    shorter_has_less_norm(
      nearest.x - centre.x,
      nearest.y - centre.y,
      spot.x - centre.x * spot.scale,
      spot.y - centre.y * spot.scale,
      spot.scale,
    )
    divide_by_square(nearest.spot().gap_to(centre), circle.radius * circle.radius, spot.scale)
  }
}

proof fn clamped_is_nearest(goal: Int, low: Int, high: Int, clamped: Int, other: Int, scale: Int) {
  require scale > 0 and low * scale <= other <= high * scale
  require clamped == if goal < low { low } else if goal > high { high } else { goal }
  claim ((clamped - goal) * scale).abs() <= (other - goal * scale).abs()
}

proof fn divide_by_square(a: Int, b: Int, scale: Int) {
  require scale > 0
  claim (a * scale * scale <= b * scale * scale) == (a <= b)
  claim (a * scale * scale < b * scale * scale) == (a < b)
}

spec fn meet_or_have_a_near_end(run: Segment, fence: Segment, distance: Int) -> Bool {
  meet(run, fence)
    or not fence.is_at_least(distance, run.from)
    or not fence.is_at_least(distance, run.to)
    or not run.is_at_least(distance, fence.from)
    or not run.is_at_least(distance, fence.to)
}

proof fn nearest_is_at_an_end(run: Run, fence: Segment, distance: Int) {
  require distance > 0
  claim run.is_within(distance, fence)
    == (meet(run, fence)
      or min(squared_gap(fence, run.from), squared_gap(fence, run.to)) < distance * distance
      or min(squared_gap(run, fence.from), squared_gap(run, fence.to)) < distance * distance)

  gap_says_how_near(fence, run.from, distance)
  gap_says_how_near(fence, run.to, distance)
  gap_says_how_near(run, fence.from, distance)
  gap_says_how_near(run, fence.to, distance)
  prove every spot: Spot, blend: Blend {
    if run.has(spot) and spot.is_within(distance, fence.at(blend)) {
      meet_or_have_a_near_end(run, fence, distance)
    }
  } by {
    near_spot_shows_a_near_end(run, fence, distance, spot, blend)
  }

  ends_are_on_segment(run)
  prove every spot: Spot, blend: Blend {
    if run.has(spot) and fence.at(blend).coincides_with(spot) { run.is_within(distance, fence) }
  } by {
    prove spot.is_within(distance, fence.at(blend))
  }

  near_end_is_within(run, fence, distance, run.from)
  near_end_is_within(run, fence, distance, run.to)
  near_post_is_within(run, fence, distance, fence.from, Blend { first: 1, second: 0 })
  near_post_is_within(run, fence, distance, fence.to, Blend { first: 0, second: 1 })
}

proof fn near_end_is_within(run: Segment, fence: Segment, distance: Int, end: Point) {
  require run.has(end.spot())
  claim if squared_gap(fence, end) < distance * distance { run.is_within(distance, fence) }

  if squared_gap(fence, end) < distance * distance {
    nearest_spot_is_near(fence, end, distance)
    prove end.spot().is_within(distance, fence.at(nearest_blend(fence, end)))
  }
}

proof fn near_post_is_within(
  run: Segment,
  fence: Segment,
  distance: Int,
  post: Point,
  blend: Blend,
) {
  require fence.at(blend) == post.spot()
  claim if not run.is_at_least(distance, post) { run.is_within(distance, fence) }

  prove every spot: Spot {
    spot.is_nearer_than(distance, post) == spot.is_within(distance, fence.at(blend))
  }
}

// A spot's coordinate along the run, and its offset from the run's line, each times its scale.
spec fn along(run: Segment, spot: Spot) -> Int {
  if run.from.y == run.to.y { spot.x } else { spot.y }
}

spec fn aside(run: Segment, spot: Spot) -> Int {
  if run.from.y == run.to.y {
    spot.y - run.from.y * spot.scale
  } else {
    spot.x - run.from.x * spot.scale
  }
}

// How far the spot is past one of the run's ends, in the direction of growing x or y.
spec fn past(run: Segment, end: Point, spot: Spot) -> Int {
  along(run, spot) - along(run, end.spot()) * spot.scale
}

spec fn is_abreast(run: Segment, spot: Spot) -> Bool {
  past(run, run.bounds().low, spot) >= 0 and past(run, run.bounds().high, spot) <= 0
}

proof fn near_spot_shows_a_near_end(
  run: Run,
  fence: Segment,
  distance: Int,
  spot: Spot,
  blend: Blend,
) {
  require distance > 0 and run.has(spot) and spot.is_within(distance, fence.at(blend))
  claim meet_or_have_a_near_end(run, fence, distance)

  near = fence.at(blend)
  Bounds { low, high } = run.bounds()
  run_has_its_bounds(run, spot)
  if past(run, low, near) < 0 {
    offset_is_short(run, distance, spot, near, low, past(run, low, near))
    prove near.is_nearer_than(distance, low)
  } else if past(run, high, near) > 0 {
    offset_is_short(run, distance, spot, near, high, past(run, high, near))
    prove near.is_nearer_than(distance, high)
  } else {
    offset_is_short(run, distance, spot, near, low, 0)
    square_grows(distance * near.scale, aside(run, near).abs())
    abreast_spot_shows_a_near_end(run, fence, distance, blend)
  }
}

// `beyond` is zero, or how far `near` is past an end that lies between it and the spot.
proof fn offset_is_short(run: Run, distance: Int, spot: Spot, near: Spot, end: Point, beyond: Int) {
  require aside(run, spot) == 0 and spot.is_within(distance, near)
  require beyond == 0
    or (beyond == past(run, end, near) and sign_of_product(beyond, past(run, end, spot)) <= 0)
  claim norm(beyond, aside(run, near)) < distance * distance * near.scale * near.scale

  apart = along(run, near) * spot.scale - along(run, spot) * near.scale
  prove apart == past(run, end, near) * spot.scale - past(run, end, spot) * near.scale
  prove norm(apart, aside(run, near) * spot.scale)
    < distance * distance * near.scale * near.scale * spot.scale * spot.scale
  shorter_has_less_norm(beyond, aside(run, near), apart, aside(run, near) * spot.scale, spot.scale)
}

// Following the fence toward the run's line, it gets there, comes to a post, or passes an end.
proof fn abreast_spot_shows_a_near_end(run: Run, fence: Segment, distance: Int, blend: Blend) {
  require distance > 0 and is_abreast(run, fence.at(blend))
  require aside(run, fence.at(blend)).abs() < distance * fence.at(blend).scale
  claim meet_or_have_a_near_end(run, fence, distance)

  (first, second) = (aside(run, fence.from.spot()), aside(run, fence.to.spot()))
  closest = if straddle(first, second) {
    Blend { first: second.abs(), second: first.abs() }
  } else if first.abs() <= second.abs() {
    Blend { first: 1, second: 0 }
  } else {
    Blend { first: 0, second: 1 }
  }

  spot = fence.at(closest)
  prove if straddle(first, second) { aside(run, spot) == 0 }
  if not straddle(first, second) { one_post_is_as_close(first, second, blend, distance) }
  prove aside(run, spot).abs() < distance * spot.scale
  if past(run, run.bounds().low, spot) < 0 {
    fence_passes_end(run, fence, distance, run.bounds().low, closest, blend)
  } else if past(run, run.bounds().high, spot) > 0 {
    fence_passes_end(run, fence, distance, run.bounds().high, closest, blend)
  } else if straddle(first, second) {
    run_has_its_bounds(run, spot)
    prove run.has(spot) and fence.has(spot)
  } else {
    abreast_post_is_near(
      run,
      distance,
      if first.abs() <= second.abs() { fence.from } else { fence.to },
    )
  }
}

proof fn one_post_is_as_close(first: Int, second: Int, blend: Blend, distance: Int) {
  require not straddle(first, second)
  require (blend.first * first + blend.second * second).abs()
    < distance * (blend.first + blend.second)
  claim min(first.abs(), second.abs()) < distance
}

proof fn abreast_post_is_near(run: Run, distance: Int, post: Point) {
  require is_abreast(run, post.spot()) and aside(run, post.spot()).abs() < distance
  claim not run.is_at_least(distance, post)

  foot = run.bounds().nearest_to(post).spot()
  run_has_its_bounds(run, foot)
  square_grows(distance, aside(run, post.spot()).abs())
}

// Between two close spots on either side of a run's end, the fence has one that's level with it.
proof fn fence_passes_end(
  run: Run,
  fence: Segment,
  distance: Int,
  end: Point,
  one: Blend,
  other: Blend,
) {
  require end == run.from or end == run.to
  require straddle(past(run, end, fence.at(one)), past(run, end, fence.at(other)))
  require aside(run, fence.at(one)).abs() < distance * fence.at(one).scale
  require aside(run, fence.at(other)).abs() < distance * fence.at(other).scale
  claim not fence.is_at_least(distance, end)

  (first, second) = (fence.at(one), fence.at(other))
  mix = Blend { first: past(run, end, second).abs(), second: past(run, end, first).abs() }
  level = between(first, second, mix)
  prove level == fence.at(Blend {
    first: mix.first * one.first + mix.second * other.first,
    second: mix.first * one.second + mix.second * other.second,
  })

  prove past(run, end, level)
    == mix.first * past(run, end, first) + mix.second * past(run, end, second)
  prove aside(run, level) == mix.first * aside(run, first) + mix.second * aside(run, second)

  // So that spot is level with the end, and no farther aside than the two that it's between.
  prove past(run, end, level) == 0
  prove aside(run, level).abs() < distance * level.scale
  prove fence.has(level)
  level_spot_is_near(run, distance, end, level)
}

proof fn level_spot_is_near(run: Run, distance: Int, end: Point, spot: Spot) {
  require end == run.from or end == run.to
  require past(run, end, spot) == 0 and aside(run, spot).abs() < distance * spot.scale
  claim spot.is_nearer_than(distance, end)

  square_grows(distance * spot.scale, aside(run, spot).abs())
}
