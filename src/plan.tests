import ./fixtures { box, circle, polygon, segment }

const sample = """
  \{
    "floor": \{"width": 900, "depth": 600},
    "robots": [\{"circle": \{"centre": [300, -20], "radius": 100}}],
    "fences": [[[0, 0], [5, 0], [5, 7]], [[8, 8], [9, 9]]],
    "sensors": [\{"polygon": [[1, 2], [3, 4], [5, 0]]}]
  }
  """

test "a plan is read, and a fence isn't closed unless it says so" {
  plan = Plan.from_json(sample)
  expect plan.floor == Floor { width: 900, depth: 600 }
  expect plan.robots.map(robot => robot.reach) == [circle(300, -20, 100)]
  expect plan.fences == [segment(0, 0, 5, 0), segment(5, 0, 5, 7), segment(8, 8, 9, 9)]
  expect plan.sensors == [polygon([(1, 2), (3, 4), (5, 0)])]
}

test "every robot and every sensor is kept, in order" {
  shapes = [
    `{"circle": {"centre": [1, 2], "radius": 3}}`,
    `{"polygon": [[4, 5], [6, 7], [9, 1], [8, 0]]}`,
    `{"circle": {"centre": [1, 2], "radius": 30}}`,
  ]
  (robots, sensors) = (shapes.join(","), shapes.reversed().join(","))
  plan = Plan.from_json("""
    \{"floor": \{"width": 9, "depth": 6}, "robots": [{robots}], "fences": [], "sensors": [{sensors}]}
    """)

  expected = [circle(1, 2, 3), polygon([(4, 5), (6, 7), (9, 1), (8, 0)]), circle(1, 2, 30)]
  expect plan.robots.map(robot => robot.reach) == expected
  expect plan.sensors == expected.reversed()
}

fn problem_with(good: Str, bad: Str) -> Text {
  _ = Plan.from_json(sample.replace(good, bad)) catch e { return "{e}" }
  "accepted"
}

test "a mistake is refused, with its path in the file" {
  expect problem_with(`{"circle": {"centre": [300, -20], "radius": 100}}`, "")
    == `"robots": needs at least one robot`
  expect problem_with("[8, 8], ", "") == `"fences[1]": needs at least two points`
  expect problem_with("[1, 2], ", "") == `"sensors[0].polygon": needs at least three corners`
  expect problem_with("900", "0") == `"floor.width": must be 1 to 1000000`
  expect problem_with("[5, 7]", "[5, 1000001]") == `"fences[0][2][1]": must be -1000000 to 1000000`
  expect problem_with("[5, 7]", "[5, 7.5]") == `"fences[0][2][1]": must be a whole number`
  expect problem_with("[5, 7]", "[5, 7, 9]") == `"fences[0][2][2]": has the wrong number of items`
  expect problem_with("300", "999901") == `"robots[0].circle": reaches past a coordinate of 1000000`
  expect problem_with("fences", "fence") == `line 4: fence isn't allowed here. Did you mean fences?`
  expect problem_with("100}}", `100}, "polygon": [[1, 2], [3, 4], [5, 0]]}`)
    == `"robots[0].circle": isn't valid`
}

test "a field that's missing, null or repeated is refused, since the map would lack something" {
  fences = `"fences": [[[0, 0], [5, 0], [5, 7]], [[8, 8], [9, 9]]],`
  expect problem_with(fences, "") == `"fences": is needed`
  expect problem_with(fences, `"fences": null,`) == `"fences": is null`
  expect problem_with(fences, `"robots": [{"polygon": [[1, 2], [3, 4], [5, 0]]}],`)
    == `"robots": appears twice`
}

fn accepting(boxes: Str) -> Text { "\"accepted\": {boxes}, \"fences\"" }

fn sample_with(boxes: Str) -> Text { sample.replace(`"fences"`, accepting(boxes)) }

test "boxes may be left out, overlap, be flat or go past the floor's edge" {
  expect Plan.from_json(sample).accepted == []
  expect Plan.from_json(sample_with("[]")).accepted == []

  boxes = "[[[1, 2], [3, 4]], [[1, 2], [1, 9]], [[5, 6], [5, 6]], [[-1000000, 7], [1000000, 7]]]"
  expect Plan.from_json(sample_with(boxes)).accepted.map(accepted => accepted.bounds)
    == [box(1, 2, 3, 4), box(1, 2, 1, 9), box(5, 6, 5, 6), box(-1_000_000, 7, 1_000_000, 7)]
}

test "a box may end with a distance" {
  boxes = "[[[1, 2], [3, 4], 0], [[1, 2], [3, 4]], [[5, 6], [7, 8], 1000000]]"
  expect Plan.from_json(sample_with(boxes)).accepted == [
    AcceptedBox { bounds: box(1, 2, 3, 4), distance: 0 },
    AcceptedBox { bounds: box(1, 2, 3, 4), distance: none },
    AcceptedBox { bounds: box(5, 6, 7, 8), distance: 1_000_000 },
  ]
}

fn problem_with_boxes(boxes: Str) -> Text { problem_with(`"fences"`, accepting(boxes)) }

test "a box that isn't two points and at most a distance is refused, and named" {
  box = each(
    "[]",
    "[[1, 2]]",
    "[[1, 2], [3, 4], [5, 6]]",
    "[[3, 4], [1, 2], [5, 6]]",
    "[[1, 2], 5]",
    "[[1, 2], 5, [3, 4]]",
    "[[1, 2], [3, 4], 5, 6]",
  )
  expect problem_with_boxes("[[[1, 2], [3, 4]], {box}]")
    == `"accepted[1]": needs exactly two points, and then at most a distance`
}

test "a box's distance is whole millimetres from 0 to 1,000,000" {
  (third, problem) = each(
    ("-1", "must be 0 to 1000000"),
    ("1000001", "must be 0 to 1000000"),
    ("1.5", "must be a whole number"),
    ("null", "is null"),
    (`"5"`, "must be a number or a list"),
    ("true", "must be a number or a list"),
    (`{}`, "must be a number or a list"),
  )
  expect problem_with_boxes("[[[1, 2], [3, 4]], [[1, 2], [3, 4], {third}]]")
    == "\"accepted[1][2]\": {problem}"
}

test "a box whose first x or y is higher than its second is refused, and the first is named" {
  box = each("[[4, 2], [3, 4]]", "[[1, 5], [3, 4]]", "[[3, 4], [1, 2]]")
  expect problem_with_boxes("[[[1, 2], [3, 4]], {box}, {box}, []]")
    == `"accepted[1]": needs its lowest x and y first, then its highest`
}

test "a box's points are whole millimetres within the limit, and the list can't be null" {
  expect problem_with_boxes("[[[1, 2], [3, 1000001]]]")
    == `"accepted[0][1][1]": must be -1000000 to 1000000`
  expect problem_with_boxes("[[[1.5, 2], [3, 4]]]") == `"accepted[0][0][0]": must be a whole number`
  expect problem_with_boxes("[[[1, 2, 3], [3, 4]]]")
    == `"accepted[0][0][2]": has the wrong number of items`
  expect problem_with_boxes("[[1, 2], [3, 4]]")
    == `"accepted[0]": needs exactly two points, and then at most a distance`
  expect problem_with_boxes("null") == `"accepted": is null`
}

test "a damaged plan never causes a panic" (position: u16, new_byte: u8?) {
  for whole in [sample, sample_with("[[[1, 2], [3, 4]], [[5, 6], [5, 6], 7]]")] {
    var source = copy whole.bytes
    index = Int(position) % source.size
    if new_byte is some(byte) { source[index] = byte } else { source.truncate(index) }
    _ = Plan.from_json(source) catch _ { continue }
  }
}

type Line = Int where 0 <= it <= 2
type TinyPoint = (Line, Line)

// On this grid, two edges can only cross at a whole number of these steps along each.
const steps = 120

// Walks round the outline, and says whether it comes to any spot twice, or goes nowhere.
fn model_is_tangled(corners: [TinyPoint]) -> Bool {
  var visited = Set<(Int, Int)>()
  for index, a in corners {
    b = corners[(index + 1) % corners.size]
    if a == b { continue }
    for step in 0..steps {
      spot = (a.0 * steps + (b.0 - a.0) * step, a.1 * steps + (b.1 - a.1) * step)
      if visited.has(spot) { return true }
      visited.add(spot)
    }
  }

  visited.is_empty()
}

fn expect_model_answer(corners: [TinyPoint]) {
  reach = corners.map(((x, y)) => "[{x}, {y}]").join(", ")
  answer = problem_with(`"circle": {"centre": [300, -20], "radius": 100}`, "\"polygon\": [{reach}]")
  if model_is_tangled(corners) {
    expect answer.starts_with(`"robots[0]": its outline`)
  } else {
    expect answer == "accepted"
  }
}

test "a reach is rejected just when a walk round it comes to a spot twice" (
  corners: [TinyPoint; 7],
) {
  for count in 3..=7 { expect_model_answer(corners[..count]) }
}

test "that holds for each outline of four corners, from a corner or a side of the grid" {
  points: List<TinyPoint> = List.filled_by(9, at => (at / 3, at % 3))
  for a in points[..2] {
    for b in points {
      for c in points {
        for d in points { expect_model_answer([a, b, c, d]) }
      }
    }
  }
}
