import ./fixtures { at, rectangle, segment, yard }

// A fence stands between x = 100 and x = 200, up to y = 100. The way round it is along y = 150,
// where a sensor's beam crosses it, or along y = 200.
fn divided_yard() -> Ground {
  Ground(yard(300, 200, [segment(150, 0, 150, 100)], [rectangle(170, 140, 180, 160)]))
}

test "a walk goes round a fence, and an unseen one round a sensor too" {
  ground = divided_yard()
  expect Walks(ground, [at(100, 0)], :any_steps).steps_to(at(200, 0)) == 8
  expect Walks(ground, [at(100, 0)], :unseen_steps).steps_to(at(200, 0)) == 10
  expect Walks(ground, [at(100, 0)], :any_steps).steps_to(at(150, 50)) is none
}

test "steps are counted from the nearest source" {
  ground = divided_yard()
  walks = Walks(ground, [at(0, 0), at(300, 200)], :any_steps)
  expect [at(0, 0), at(100, 50), at(200, 0)].map(place => walks.steps_to(place)) == [0, 3, 6]
  expect Walks(ground, [], :any_steps).places() == []
}

test "a limit on the steps includes its last one" {
  ground = divided_yard()
  expect Walks(ground, [at(0, 0)], :any_steps, 0).places() == [at(0, 0)]
  expect Walks(ground, [at(0, 0)], :any_steps, 1).places() == [at(0, 0), at(0, 50), at(50, 0)]
}

test "a way is a shortest one, and keeps to its kind of step" {
  ground = divided_yard()
  expect Walks(ground, [at(100, 100)], :any_steps).way_to(at(200, 100))
    == [at(100, 100), at(100, 150), at(150, 150), at(200, 150), at(200, 100)]
  expect Walks(ground, [at(150, 150)], :unseen_steps).way_to(at(200, 150))
    == [at(150, 150), at(150, 200), at(200, 200), at(200, 150)]
  expect Walks(ground, [at(0, 0)], :unseen_steps).way_to(at(0, 0)) == [at(0, 0)]
}
