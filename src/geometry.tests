import math { pi }
import ./fixtures { GridPoint, at, circle, polygon, rectangle }

test "a circle includes its outline, and a distance from it is rounded down" {
  reach = circle(100, 200, 500)
  expect reach.contains(at(400, 600))
  expect not reach.contains(at(400, 601))
  expect reach.distance_from(at(100, 200)) == 0
  expect reach.distance_from(at(700, 1000)) == 500
  expect reach.distance_from(at(700, 999)) == 499
}

test "a distance from a circle has no upper limit" {
  expect circle(0, 0, 500).distance_from(at(3000, 4000)) == 4500
  expect circle(-999_999, -999_999, 1).distance_from(at(1_000_000, 1_000_000)) == 2_828_424
}

test "a circle matches a model" (round: Circle, point: Point) {
  (across, up) = (F64(point.x - round.centre.x), F64(point.y - round.centre.y))
  beyond = (across * across + up * up).sqrt() - F64(round.radius)
  expect Shape.circle(round).contains(point) == (beyond <= 0)
  expect F64(Shape.circle(round).distance_from(point)) == max(beyond, 0).floor()
}

test "a notch in a polygon is outside it" {
  reach = polygon([(0, 0), (90, 0), (90, 90), (60, 90), (60, 30), (30, 30), (30, 90), (0, 90)])
  expect reach.contains(each(at(15, 30), at(30, 60), at(90, 90), at(45, 30)))
  expect not reach.contains(each(at(45, 31), at(45, 90), at(-1, 30), at(91, 0)))
  expect reach.distance_from(at(50, 70)) == 10
  expect reach.distance_from(at(-30, -40)) == 50
}

test "an outline that goes round twice still has an inside" {
  expect polygon([(0, 0), (9, 0), (0, 9), (0, 0), (9, 0), (0, 9)]).contains(at(2, 2))
}

test "a loop in the opposite direction makes a hole" {
  ring = polygon([
    (0, 0),
    (90, 0),
    (90, 90),
    (0, 90),
    (0, 0),
    (30, 30),
    (30, 60),
    (60, 60),
    (60, 30),
    (30, 30),
  ])
  expect ring.contains(each(at(10, 45), at(30, 45)))
  expect ring.distance_from(at(45, 45)) == 15
}

test "the largest coordinates don't overflow" {
  far = max_coordinate
  half = polygon([(-far, -far), (far, -far), (far, far)])
  expect half.distance_from(at(-far, far)) == 1_414_213
  expect rectangle(-far, -far, far, far).contains(at(0, 0))
}

// Works in floats, by adding up the angles that the edges span and by dropping perpendiculars.
fn model_distance(corners: [(Int, Int)], x: Int, y: Int) -> F64 {
  var angle = 0.0, least = F64.infinity()
  for index, corner in corners {
    next = corners[(index + 1) % corners.size]
    (ax, ay) = (F64(corner.0 - x), F64(corner.1 - y))
    (bx, by) = (F64(next.0 - x), F64(next.1 - y))
    angle += (ax * by - ay * bx).atan2(ax * bx + ay * by)
    (dx, dy) = (bx - ax, by - ay)
    share = if corner == next { 0.0 } else { -(ax * dx + ay * dy) / (dx * dx + dy * dy) }
    (near_x, near_y) = (ax + dx * share.clamp(0, 1), ay + dy * share.clamp(0, 1))
    least = min(least, (near_x * near_x + near_y * near_y).sqrt())
  }

  if angle.abs() > pi { 0 } else { least }
}

test "a polygon matches a model" (first: [GridPoint; 3], rest: List<GridPoint>) {
  corners = (copy first[..] + rest).map(((x, y)) => (x * 10, y * 10))
  shape = polygon(corners)
  for x in -70..=70 by 10 {
    for y in -70..=70 by 5 {
      expected = model_distance(corners, x, y)
      expect shape.contains(at(x, y)) == (expected < 1e-9)
      expect F64(shape.distance_from(at(x, y))) == (expected + 1e-9).floor()
    }
  }
}

test "a circle's outline is inside it, and within 2 mm of it" {
  radius = each(1, 2, 3, 8, 15, 99, 1300, 2499, max_coordinate)
  shape = circle(0, 0, radius)
  outline = shape.outline()
  expect outline.corners.all(corner => shape.contains(corner))
  expect outline.distance_to_outline(at(0, 0)) >= radius - 2
  expect outline.bounds() == Bounds { low: at(-radius, -radius), high: at(radius, radius) }
}

// The outline is worked out in floats, so no proof covers it, and hatching depends on it.
fn expect_close_outline(round: Circle) {
  shape = Shape.circle(round)
  outline = shape.outline()
  expect outline.corners.all(corner => shape.contains(corner))
  expect outline.contains(round.centre)
  expect outline.distance_to_outline(round.centre) >= round.radius - 2
}

test "the outline is that close for each radius up to 5 m" {
  for radius in 1..=5000 {
    expect_close_outline(Circle { centre: at(-70, 900), radius })
  }
}

test "the outline is that close for any circle" (round: Circle) { expect_close_outline(round) }
