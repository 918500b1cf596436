import ./fixtures { at, circle, rectangle, segment, speed_table }
import ./geometry { Segment, Shape }
import ./plan { Floor, Plan }

// The place and the distance that are reported, on a floor of 3 m by 2 m.
fn nearest(reach: Shape, fences: [Segment], sensors: [Shape], rows: [(Int, Int)]) -> (Point, Int)? {
  plan = Plan(Floor { width: 3000, depth: 2000 }, [reach], fences, sensors)
  ground = Ground(plan)
  approach = try NeverSeen(ground).nearest_approach(plan.robots[0], speed_table(rows))
  (approach.place, approach.distance)
}

const everywhere = rectangle(0, 0, 3000, 2000)

test "a start is never seen, and is too near below the distance of the highest speed" {
  reach = circle(1500, 700, 200)
  expect nearest(reach, [], [everywhere], [(100, 5), (501, 9), (900, 9)]) == (at(1500, 0), 500)
  expect nearest(reach, [], [everywhere], [(100, 5), (500, 9), (900, 9)]) is none
}

test "a reach is too near whatever the table says, though a place just outside it needn't be" {
  rows = [each((0, 100), (700, 0))]
  expect nearest(circle(1500, 200, 200), [], [everywhere], rows) == (at(1500, 0), 0)
  expect nearest(circle(1501, 200, 200), [], [everywhere], rows) is none
  expect nearest(circle(1501, 200, 200), [], [everywhere], [(1, 100)]) == (at(1500, 0), 0)
}

test "ties go to the fewest steps, then the lowest x, then the lowest y" {
  expect nearest(rectangle(1000, 900, 2800, 1100), [], [], [(500, 9)]) == (at(2800, 900), 0)
  expect nearest(rectangle(1000, 900, 2000, 1100), [], [], [(500, 9)]) == (at(1000, 900), 0)
}

test "behind a fence, the distance is that of the shortest walk, seen or not" {
  // The reach is a dot, 200 mm from the floor's left edge, but 500 mm from the fence's ends.
  reach = circle(200, 1000, 1)
  fence = segment(100, 500, 100, 1500)
  blind = [rectangle(60, 0, 3000, 2000), rectangle(0, 0, 60, 920), rectangle(0, 1080, 60, 2000)]
  expect nearest(reach, [fence], blind, [(each(751, 5000), 9)]) == (at(0, 450), 750)
  expect nearest(reach, [fence], blind, [(750, 9)]) is none
}

test "with no walk to a reach, only a clear line makes it near" {
  reach = circle(1500, 500, 200)
  rows = [(Int.max_value(), 9)]
  cage = [
    segment(1200, 200, 1200, 800),
    segment(1200, 800, 1800, 800),
    segment(1800, 800, 1800, 200),
    segment(1800, 200, 1501, 200),
  ]
  expect nearest(reach, cage + [segment(1501, 200, 1200, 200)], [], rows) is none
  expect nearest(reach, cage + [segment(1499, 200, 1200, 200)], [], rows) == (at(1500, 150), 150)
}

// No user gets this answer, since Report.new refuses such a plan before any search.
test "the search measures to the reach itself, even if no part of that is on the floor" {
  expect nearest(circle(-500, 1000, 200), [], [], [(500, 9)]) == (at(0, 1000), 300)
}
