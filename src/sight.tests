import ./fixtures { at, circle, fence_through, points_at, polygon, rectangle, segment }

fn hides(fences: [Segment], shape: Shape, x: Int, y: Int) -> Bool {
  Target(shape, fences).is_hidden(at(x, y))
}

test "a fence hides a shape only from the far side" {
  fences = [segment(2000, -9000, 2000, 9000)]
  expect hides(fences, circle(0, 0, 1000), 2001, 0)
  expect not hides(fences, circle(0, 0, 1000), each(1999, 2000, -3000), 0)
  expect not hides([], circle(0, 0, 1000), 2001, 0)
}

test "a post that hides only the nearest part of a shape doesn't hide the shape" {
  expect not hides([segment(2000, -100, 2000, 100)], circle(0, 0, 1000), 4000, 0)
}

test "fences that meet leave no gap, but a millimetre is a gap" {
  reach = rectangle(-500, -500, 500, 500)
  lower = segment(2000, -9000, 2000, 7)
  expect hides([lower, segment(2000, 7, 2000, 9000)], reach, 900_000, 13)
  expect not hides([lower, segment(2000, 8, 2000, 9000)], reach, 900_000, 13)
}

test "a reach may touch a fence, but isn't hidden if it sticks out" {
  upright = [segment(1000, -9000, 1000, 9000)]
  expect hides(upright, circle(0, 0, 1000), 3000, 500)
  expect not hides(upright, circle(0, 0, 1001), 3000, 500)

  sloping = [segment(3000, -1000, -1000, 2000)]
  expect hides(sloping, circle(0, 0, 1000), 900, 900)
  expect not hides(sloping, circle(0, 0, 1002), 900, 900)
}

test "a viewer inside a shape's bounds can see it, though fences hide the bounds" {
  corner = polygon([(0, 0), (100, 0), (0, 100)])
  fences = [
    segment(0, 0, 100, 0),
    segment(100, 0, 100, 100),
    segment(100, 100, 0, 100),
    segment(0, 100, 0, 0),
  ]
  expect not hides(fences, corner, 90, 90)
}

test "the largest coordinates don't overflow" {
  far = geometry.max_coordinate
  fences = [segment(-far, -far, 1, 1), segment(1, 1, far, far)]
  expect hides(fences, polygon([(-far, -far), (far, -far), (far, far - 1)]), -far, far)
}

type Line = Int where -3 <= it <= 3
type TinyPoint = (Line, Line)

// On this grid, a stretch of an edge that's in view is more than 1/72² of it, so steps of this
// size can't skip one.
const steps = 5200

fn side_of(a: (Int, Int), b: (Int, Int), c: (Int, Int)) -> Int {
  ((b.0 - a.0) * (c.1 - a.1) - (b.1 - a.1) * (c.0 - a.0)).sign()
}

fn magnified(point: TinyPoint) -> (Int, Int) { (point.0 * steps, point.1 * steps) }

// Walks round the outline, and tries the line from the viewer to each step against every fence.
fn model_is_hidden(
  viewer: TinyPoint,
  corners: [TinyPoint],
  fences: [(TinyPoint, TinyPoint)],
) -> Bool {
  eye = magnified(viewer)
  for index, a in corners {
    b = corners[(index + 1) % corners.size]
    for step in 0..steps {
      goal = (a.0 * steps + (b.0 - a.0) * step, a.1 * steps + (b.1 - a.1) * step)
      is_blocked = fences.any(fence => {
        (c, d) = (magnified(fence.0), magnified(fence.1))
        side_of(c, d, eye) != 0
          and side_of(c, d, eye) != side_of(c, d, goal)
          and side_of(eye, goal, c) * side_of(eye, goal, d) <= 0
      })

      if not is_blocked { return false }
    }
  }

  true
}

test "matches a walk round the outline" (
  corners: [TinyPoint; 4],
  some_fences: [(TinyPoint, TinyPoint); 6],
  count: u8,
) {
  ends = some_fences[..Int(count) % 6 + 1]
  fences = ends.map(((a, b)) => segment(a.0, a.1, b.0, b.1))
  shape = polygon(corners[..].map(((x, y)) => (x, y)))
  for x in -3..=3 {
    for y in -3..=3 {
      if shape.contains(at(x, y)) { continue }
      expect hides(fences, shape, x, y) == model_is_hidden((x, y), corners, ends)
    }
  }
}

test "a fence through several posts matches a walk round the outline" (
  corners: [TinyPoint; 3],
  posts: [TinyPoint; 7],
) {
  ends = List.filled_by(6, at => (posts[at], posts[at + 1]))
  fences = fence_through(posts[..].map(((x, y)) => at(x, y)))

  // A small shape is more often wholly to one side of a fence, so that wedges are joined.
  small: List<TinyPoint> = corners[..].map(((x, y)) => (x / 2, y / 2))
  shape = polygon(small.map(((x, y)) => (x, y)))
  for x in -3..=3 {
    for y in -3..=3 {
      if shape.contains(at(x, y)) { continue }
      expect hides(fences, shape, x, y) == model_is_hidden((x, y), small, ends)
    }
  }
}

test "a guard that's tighter than a shape's bounds hides it, except through a missing length" {
  posts = [
    (110, 45),
    (45, 110),
    (-45, 110),
    (-110, 45),
    (-110, -45),
    (-45, -110),
    (45, -110),
    (110, -45),
  ]
  open = fence_through(points_at(posts))
  expect hides(open + [segment(110, -45, 110, 45)], circle(0, 0, 100), each(-300, 120, 300), 0)
  expect hides(open, circle(0, 0, 100), each(-300, 90), 90)
  expect not hides(open, circle(0, 0, 100), 300, 0)
}

test "fences are put in chains round the centre, with the nearest chain first" {
  near = [
    segment(-5, 5, -5, 0),
    segment(-5, -5, -5, 0),
    segment(-5, -5, 1, -5),
    segment(5, -5, 1, -5),
  ]
  far = [segment(9, -9, 9, 2), segment(9, 2, 9, 9)]
  shuffled = [far[1], near[2], near[0], far[0], near[3], near[1]]
  expect in_chains(shuffled, at(0, 0)) == copy near[..] + far
}

test "a far fence hides a shape, however many nearer ones don't" {
  behind = fence_through(List.filled_by(each(32, 33, 34, 200), y => at(-200, y)))
  expect not hides(behind, circle(0, 0, 100), 9000, 0)
  expect hides(behind + [segment(8000, -500, 8000, 500)], circle(0, 0, 100), 9000, 0)
}

test "leaving out the fences that are out of some viewers' way changes nothing for them" (
  corners: [TinyPoint; 3],
  posts: [TinyPoint; 9],
  viewers: [TinyPoint; 2],
) {
  shape = polygon(corners[..].map(((x, y)) => (x / 2, y / 2)))
  target = Target(shape, fence_through(posts[..].map(((x, y)) => at(x, y))))
  bounds = Bounds.of(viewers[..].map(((x, y)) => at(x, y)))
  narrowed = target.narrowed_for(bounds)
  for x in bounds.low.x..=bounds.high.x {
    for y in bounds.low.y..=bounds.high.y {
      expect narrowed.is_hidden(at(x, y)) == target.is_hidden(at(x, y))
    }
  }
}
