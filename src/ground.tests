import ./fixtures { at, circle, polygon, rectangle, segment, yard }
import ./geometry { Shape }

// The step from (100, 100) to (150, 100), which has to be the same in both directions.
fn step_among(fences: [Segment], sensors: [Shape]) -> Step {
  ground = Ground(yard(400, 300, fences, sensors))
  expect ground.step(at(100, 100), :east) == ground.step(at(150, 100), :west)
  ground.step(at(100, 100), :east)
}

test "a step may be exactly 50 mm from a fence, and no nearer" {
  expect step_among([segment(0, 150, 400, 150)], []) == :unseen
  expect step_among([segment(0, 149, 400, 149)], []) == :impossible
  expect step_among([segment(200, 0, 200, 300)], []) == :unseen
  expect step_among([segment(199, 0, 199, 300)], []) == :impossible
  expect step_among([segment(180, 140, 180, 140)], []) == :unseen
  expect step_among([segment(180, 139, 180, 139)], []) == :impossible
}

test "a post stops a step that passes it, though both places are clear of it" {
  expect step_among([segment(125, 149, 125, 300)], []) == :impossible
  expect step_among([segment(125, 300, 125, 149)], []) == :impossible
  expect step_among([segment(125, 150, 125, 300)], []) == :unseen
}

test "a step is seen if any part of it touches a sensor's coverage" {
  expect step_among([], [rectangle(120, 0, 121, 300)]) == :seen
  expect step_among([], [rectangle(150, 100, 300, 300)]) == :seen
  expect step_among([], [rectangle(151, 0, 300, 300)]) == :unseen
  expect step_among([], [rectangle(-900, -900, 900, 900)]) == :seen
  expect step_among([], [polygon([(125, 100), (200, 200), (0, 200)])]) == :seen
  expect step_among([], [polygon([(125, 101), (200, 200), (0, 200)])]) == :unseen
  expect step_among([], [circle(125, 130, 30)]) == :seen
  expect step_among([], [circle(125, 130, 29)]) == :unseen
  expect step_among([], [circle(0, 0, 900)]) == :seen
}

test "a sensor doesn't make a step through a fence possible" {
  expect step_among([segment(125, -900, 125, 900)], [circle(0, 0, 900)]) == :impossible
}

test "no step leaves the floor" {
  ground = Ground(yard(149, 50, [], []))
  expect Direction.all.map(direction => ground.step(at(0, 0), direction))
    == [:impossible, :unseen, :impossible, :unseen]
  expect Direction.all.map(direction => ground.step(at(100, 50), direction))
    == [:unseen, :impossible, :unseen, :impossible]
}

test "the starts are the outermost places that are clear of fences" {
  ground = Ground(yard(149, 100, [segment(100, 60, 149, 60)], [circle(0, 0, 900)]))
  expect ground.starts == [at(0, 0), at(0, 50), at(0, 100), at(50, 0), at(50, 100), at(100, 0)]
  expect Ground(yard(1, 1, [], [])).starts == [at(0, 0)]
}

test "a floor over 200,000 mm either way is refused" {
  expect Ground(yard(200_000, 1, [], [])).columns == 4001
  expect Ground(yard(1, 200_000, [], [])).rows == 4001
  expect Ground(yard(200_001, 1, [], [])) fails FloorTooLarge {}
  expect Ground(yard(1, 200_001, [], [])) fails FloorTooLarge {}
}

test "a shape has the places on its outline, and none off the floor" {
  ground = Ground(yard(200, 100, [], []))
  expect ground.places_in(circle(200, 0, 50)) == [at(150, 0), at(200, 0), at(200, 50)]
  expect ground.places_in(rectangle(-70, 51, 50, 900)) == [at(0, 100), at(50, 100)]
  expect ground.places_in(circle(each(-500, 25, 900), 25, 30)) == []
}
