import ./fixtures { at, circle, rectangle, small_cell, speed_table }

fn verdict_at(plan: Plan, x: Int, y: Int) -> Verdict {
  judge(plan, speed_table([(0, 50), (500, 250), (1000, 800)]), at(x, y))
}

test "the speed follows the table outward from the reach" {
  plan = small_cell([circle(500, 1000, 400)])
  expect verdict_at(plan, 900, 1000) == :in_reach
  expect verdict_at(plan, 901, 1000) == :seen(1, 50)
  expect verdict_at(plan, 1399, 1000) == :seen(499, 50)
  expect verdict_at(plan, 1400, 1000) == :seen(500, 250)
  expect verdict_at(plan, 2999, 1000) == :seen(2099, 800)
}

test "ground is unseen unless some sensor covers it" {
  var plan = small_cell([rectangle(0, 0, 500, 2000)])
  expect verdict_at(plan, 2500, 1500) == :seen(2000, 800)
  expect verdict_at(plan, 2500, 1501) == :unseen(2000)

  plan.sensors.push(circle(2500, 1800, 299))
  expect verdict_at(plan, 2500, 1501) == :seen(2000, 800)

  plan.sensors.clear()
  expect verdict_at(plan, 2500, 1000) == :unseen(2000)
}

test "ground behind the fence is fenced off, whether or not a sensor covers it" {
  expect verdict_at(small_cell([circle(500, 1000, 400)]), 3001, each(1000, 1900)) == :fenced_off
}

test "one robot in view keeps ground open, and a nearer one behind the fence sets its speed" {
  plan = small_cell([rectangle(2800, 900, 2900, 1100), rectangle(3900, 900, 4000, 1100)])
  expect verdict_at(plan, 3100, 1000) == :seen(200, 50)
}

test "a reach that sticks out past the fence is still a danger there" {
  plan = small_cell([circle(2800, 1000, 400)])
  expect verdict_at(plan, 3100, 1000) == :in_reach
  expect verdict_at(plan, 3800, 1000) == :seen(600, 250)
}
