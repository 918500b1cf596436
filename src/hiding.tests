import ./fixtures { circle, polygon, rectangle, segment }
import ./geometry { Segment, Shape }
import ./plan { Floor, Plan }

// Each hiding place's four coordinates, its distance and its robot, on a floor of 4 m by 2 m.
fn found(reaches: [Shape], fences: [Segment], sensors: [Shape]) -> List<[Int; 6]> {
  plan = Plan(Floor { width: 4000, depth: 2000 }, reaches, fences, sensors)
  ground = Ground(plan)
  hiding_places(Walks(ground, ground.starts, :unseen_steps), plan.robots).map(hiding => {
    Bounds { low, high } = hiding.bounds
    [low.x, low.y, high.x, high.y, hiding.distance, hiding.robot]
  })
}

// Thin beams just outside a rectangle.
fn beams_round(left: Int, bottom: Int, right: Int, top: Int) -> Shape {
  corners = [
    (left - 9, bottom - 9),
    (right + 9, bottom - 9),
    (right + 9, top + 9),
    (left - 9, top + 9),
  ]
  polygon(corners + corners[..1] + corners.reversed())
}

const dot = circle(0, 0, 1)

test "a hiding place needs a place with four possible, unseen steps" {
  expect found([dot], [], [beams_round(300, 400, 400, 500)]) == [[300, 400, 400, 500, 499, 0]]
  expect found([dot], [], [beams_round(300, 400, 3000, 450)]) == []
  expect found([dot], [segment(440, 450, 440, 450)], [beams_round(300, 400, 400, 500)]) == []
}

test "ground that I can get to unseen, or can't get to at all, is no hiding place" {
  expect found([dot], [], []) == []
  pen = [segment(300, 300, 3000, 300), segment(3000, 300, 900, 1800), segment(900, 1800, 300, 300)]
  expect found([dot], pen, [rectangle(0, 0, 4000, 200)]) == []
}

test "the distance is straight, fence or no fence, and the earlier robot wins a tie" {
  room = beams_round(100, 500, 3900, 1000)
  fence = segment(0, 1100, 4000, 1100)
  (left, right) = (circle(200, 1500, 200), circle(3700, 1600, 300))
  expect found([dot, left, right], [fence], [room]) == [[100, 500, 3900, 1000, 300, 1]]
  expect found([dot, right, left], [fence], [room]) == [[100, 500, 3900, 1000, 300, 1]]
  expect found([left, circle(3700, 1600, 301)], [fence], [room]) == [[100, 500, 3900, 1000, 299, 1]]
}

test "hiding places are listed by distance, and then by their coordinates" {
  rooms = [
    beams_round(100, 100, 200, 200),
    beams_round(1700, 1300, 1900, 1400),
    beams_round(1800, 100, 1900, 200),
    beams_round(1700, 700, 1900, 800),
  ]
  expect found([rectangle(2000, 0, 2100, 2000)], [], rooms).map(line => (line[0], line[1]))
    == [(1700, 700), (1700, 1300), (1800, 100), (100, 100)]
}
