import ./fixtures { GridPoint, at, circle, polygon, rectangle, segment, small_cell, speed_table }
import ./plan { Floor }

fn verdict_at(plan: Plan, x: Int, y: Int) -> Verdict {
  judge_all(plan, speed_table([(0, 50), (500, 250), (1000, 800)]), [at(x, y)])[0]
}

test "the speed follows the table outward from the reach" {
  plan = small_cell([circle(500, 1000, 400)])
  expect verdict_at(plan, 900, 1000) == :in_reach
  expect verdict_at(plan, 901, 1000) == :seen(1, 50)
  expect verdict_at(plan, 1399, 1000) == :seen(499, 50)
  expect verdict_at(plan, 1400, 1000) == :seen(500, 250)
  expect verdict_at(plan, 2999, 1000) == :seen(2099, 800)
}

test "ground is unseen unless some sensor covers it" {
  var plan = small_cell([rectangle(0, 0, 500, 2000)])
  expect verdict_at(plan, 2500, 1500) == :seen(2000, 800)
  expect verdict_at(plan, 2500, 1501) == :unseen(2000)

  plan.sensors.push(circle(2500, 1800, 299))
  expect verdict_at(plan, 2500, 1501) == :seen(2000, 800)

  plan.sensors.clear()
  expect verdict_at(plan, 2500, 1000) == :unseen(2000)
}

test "ground behind the fence is fenced off, whether or not a sensor covers it" {
  expect verdict_at(small_cell([circle(500, 1000, 400)]), 3001, each(1000, 1900)) == :fenced_off
}

test "one robot in view keeps ground open, and a nearer one behind the fence sets its speed" {
  plan = small_cell([rectangle(2800, 900, 2900, 1100), rectangle(3900, 900, 4000, 1100)])
  expect verdict_at(plan, 3100, 1000) == :seen(200, 50)
}

test "a reach that sticks out past the fence is still a danger there" {
  plan = small_cell([circle(2800, 1000, 400)])
  expect verdict_at(plan, 3100, 1000) == :in_reach
  expect verdict_at(plan, 3800, 1000) == :seen(600, 250)
}

// A disc or a small triangle, somewhere on a grid of 10 mm.
fn shape_at(anchor: GridPoint, size: u8) -> Shape {
  (x, y, side) = (10 * anchor.0, 10 * anchor.1, 1 + Int(size) % 25)
  if size % 2 == 0 { circle(x, y, side) } else { polygon([(x, y), (x + side, y), (x, y + side)]) }
}

// Looks at every robot, fence and sensor.
fn model_verdict(plan: Plan, speeds: Table, point: Point) -> Verdict {
  if plan.robots.any(robot => robot.reach.contains(point)) { return :in_reach }
  if plan.robots.all(robot => robot.target.is_hidden(point)) { return :fenced_off }
  distance = plan.robots.map(robot => robot.reach.distance_from(point)).sorted()[0]
  if not plan.sensors.any(sensor => sensor.contains(point)) { return :unseen(distance) }
  :seen(distance, speeds.speed_at(distance))
}

test "a point gets the whole plan's verdict, whatever others it's judged with" (
  robots: [(GridPoint, u8); 3],
  sensors: List<(GridPoint, u8)>,
  fences: List<(GridPoint, GridPoint)>,
  corner: GridPoint,
  spacing: u8,
) {
  plan = Plan(
    Floor { width: 100, depth: 100 },
    robots[..].map(((anchor, size)) => shape_at(anchor, size)),
    fences.map(((a, b)) => segment(15 * a.0, 15 * a.1, 15 * b.0, 15 * b.1)),
    sensors.map(((anchor, size)) => shape_at(anchor, size)),
  )
  speeds = speed_table([(5, 100), (30, 200)])
  step = 1 + Int(spacing) % 12
  points = List.filled_by(
    36,
    index => at(10 * corner.0 + index % 6 * step, 10 * corner.1 + index / 6 * step),
  )
  expect judge_all(plan, speeds, points) == points.map(point => model_verdict(plan, speeds, point))
}
