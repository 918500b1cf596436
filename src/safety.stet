// Decides how fast the robots may move while a person stands at a point.
import ./geometry { Place, Point }
import ./plan { Plan, Robot }
import ./sight { hide_outline, is_cut_off }
import ./speeds { Speed, Table }

// `separation` is the distance in mm to the nearest reach.
pub type Verdict =
  | in_reach
  | fenced_off
  | unseen(separation: Int)
  | seen(separation: Int, speed: Speed)

pub fn Verdict.speed(self) -> Speed {
  match self {
    :in_reach | :fenced_off | :unseen(_) => 0
    :seen(_, speed) => speed
  }
}

spec fn is_in_reach(plan: Plan, point: Point) -> Bool {
  any robot in plan.robots { robot.reach.has(point.place()) }
}

spec fn is_behind_fences(plan: Plan, point: Point) -> Bool {
  every robot in plan.robots { hide_outline(plan.fences, point, robot.target.outline) }
}

spec fn is_covered(plan: Plan, point: Point) -> Bool {
  any sensor in plan.sensors { sensor.has(point.place()) }
}

// Whether the point is to be marked as "0 mm/s with no sensor".
pub spec fn is_unseen(plan: Plan, point: Point) -> Bool {
  not is_in_reach(plan, point) and not is_behind_fences(plan, point) and not is_covered(plan, point)
}

// Whether this is the distance to the nearest place that any robot can reach, rounded down.
spec fn is_separation(plan: Plan, point: Point, distance: Int) -> Bool {
  opaque

  (every robot in plan.robots { robot.reach.is_at_least(distance, point) })
    and (any robot in plan.robots { robot.reach.is_at(distance, point) })
}

// Whether the rules give this verdict for the point.
pub spec fn is_verdict(plan: Plan, speeds: Table, point: Point, verdict: Verdict) -> Bool {
  opaque

  claim if result { (verdict is :unseen(_)) == is_unseen(plan, point) }

  match verdict {
    :in_reach => is_in_reach(plan, point)
    :fenced_off => not is_in_reach(plan, point) and is_behind_fences(plan, point)
    :unseen(distance) => is_unseen(plan, point) and is_separation(plan, point, distance)
    :seen(distance, speed) => not is_in_reach(plan, point)
      and not is_behind_fences(plan, point)
      and is_covered(plan, point)
      and is_separation(plan, point, distance)
      and speed == speeds.speed_at(distance)
  }
}

pub fn judge(plan: Plan, speeds: Table, point: Point) -> Verdict {
  claim is_verdict(plan, speeds, point, result)

  // Nothing moves while a person is within its reach, where no sensor sees, or on fenced-off
  // ground.
  claim if is_in_reach(plan, point)
      or not is_covered(plan, point)
      or is_behind_fences(plan, point) {
    result.speed() == 0
  }

  // If any robot can come within a row's distance, the speed is no more than that row's.
  claim every robot in plan.robots {
    every row in speeds.rows {
      if not robot.reach.is_at_least(row.distance + 1, point) { result.speed() <= row.speed }
    }
  }

  if plan.robots.any(robot => robot.reach.contains(point)) { return :in_reach }
  if plan.robots.all(robot => robot.target.is_hidden(point)) { return :fenced_off }
  prove not is_behind_fences(plan, point)
  distance = separation(plan, point)
  if not plan.sensors.any(sensor => sensor.contains(point)) { return :unseen(distance) }
  :seen(distance, speeds.speed_at(distance))
}

// Ground is never called inaccessible if a clear line leads from it to any place in a polygon
// reach.
pub proof fn no_clear_line_is_fenced_off(
  plan: Plan,
  speeds: Table,
  point: Point,
  robot: Robot,
  goal: Place,
) {
  require plan.robots.has(robot) and robot.reach is :polygon(_) and robot.reach.has(goal)
  require not is_cut_off(plan.fences, point, goal)
  claim not is_verdict(plan, speeds, point, :fenced_off)

  if robot.reach is :polygon(polygon) and not polygon.has(point.place()) {
    sight.outline_hides_inside(plan.fences, point, polygon)
  }
}

// A robot counts even if it's behind a fence, which can only lower the speed.
fn separation(plan: Plan, point: Point) -> Int {
  claim is_separation(plan, point, result)
  claim every robot in plan.robots {
    every less in 0..result { robot.reach.is_at_least(less + 1, point) }
  }

  distances = plan.robots.map(robot => robot.reach.distance_from(point))
  least = distances.min() else panic("a plan has a robot")
  prove every at, robot in plan.robots {
    every less in 0..=least { robot.reach.is_at_least(less, point) }
  } by {
    geometry.less_is_at_least_too(robot.reach, point, less, distances[at])
  }

  least
}
