// Decides how fast the robots may move while a person stands at a point.
import parallel
import ./geometry { Bounds, Point, Shape, Spot }
import ./patches { Patch }
import ./plan { Plan, Robot }
import ./sight { hide_outline, is_cut_off }
import ./speeds { Speed, Table }

part nearby

// `separation` is the distance in mm to the nearest reach.
pub type Verdict =
  | in_reach
  | fenced_off
  | unseen(separation: Int)
  | seen(separation: Int, speed: Speed)

pub fn Verdict.speed(self) -> Speed {
  match self {
    :in_reach | :fenced_off | :unseen(_) => 0
    :seen(_, speed) => speed
  }
}

spec fn is_in_reach(plan: Plan, point: Point) -> Bool {
  any robot in plan.robots { robot.reach.has(point.spot()) }
}

spec fn is_hidden_from(plan: Plan, robot: Robot, point: Point) -> Bool {
  opaque

  hide_outline(plan.fences, point, robot.target.outline)
}

spec fn is_behind_fences(plan: Plan, point: Point) -> Bool {
  opaque

  every robot in plan.robots { is_hidden_from(plan, robot, point) }
}

spec fn is_covered(plan: Plan, point: Point) -> Bool {
  any sensor in plan.sensors { sensor.has(point.spot()) }
}

// Whether the point is to be marked as "0 mm/s with no sensor".
pub spec fn is_unseen(plan: Plan, point: Point) -> Bool {
  not is_in_reach(plan, point) and not is_behind_fences(plan, point) and not is_covered(plan, point)
}

// Whether this is the distance to the nearest spot that any robot can reach, rounded down.
spec fn is_separation(plan: Plan, point: Point, distance: Int) -> Bool {
  opaque

  (every robot in plan.robots { robot.reach.is_at_least(distance, point) })
    and (any robot in plan.robots { robot.reach.is_at(distance, point) })
}

// Whether the rules give this verdict for the point.
pub spec fn is_verdict(plan: Plan, speeds: Table, point: Point, verdict: Verdict) -> Bool {
  opaque

  claim if result { (verdict is :unseen(_)) == is_unseen(plan, point) }

  match verdict {
    :in_reach => is_in_reach(plan, point)
    :fenced_off => not is_in_reach(plan, point) and is_behind_fences(plan, point)
    :unseen(distance) => is_unseen(plan, point) and is_separation(plan, point, distance)
    :seen(distance, speed) => not is_in_reach(plan, point)
      and not is_behind_fences(plan, point)
      and is_covered(plan, point)
      and is_separation(plan, point, distance)
      and speed == speeds.speed_at(distance)
  }
}

// It works on all cores, and is quickest if the points lie close together.
pub fn judge_all(plan: Plan, speeds: Table, take points: List<Point>) -> List<Verdict> {
  require points.size > 0
  claim result.size == (old points).size
  claim every at, point in old points { is_verdict(plan, speeds, point, result[at]) }

  patch = Patch(points)
  nearby = Nearby(plan, patch)
  parallel.map(patch.points, point => judge(nearby, speeds, point))
}

fn judge(nearby: Nearby, speeds: Table, point: Point) -> Verdict {
  proved require nearby.patch.points.has(point)
  claim is_verdict(nearby.plan, speeds, point, result)

  // Nothing moves while a person is within its reach, where no sensor sees, or on fenced-off
  // ground.
  claim if is_in_reach(nearby.plan, point)
      or not is_covered(nearby.plan, point)
      or is_behind_fences(nearby.plan, point) {
    result.speed() == 0
  }

  // If any robot can come within a row's distance, the speed is no more than that row's.
  claim every robot in nearby.plan.robots {
    every row in speeds.rows {
      if not robot.reach.is_at_least(row.distance + 1, point) { result.speed() <= row.speed }
    }
  }

  if nearby.in_reach.has(point) { return :in_reach }
  if nearby.fenced_off.has(point) { return :fenced_off }
  distance = nearby.separation(point)
  if not nearby.is_covered(point) { return :unseen(distance) }
  :seen(distance, speeds.speed_at(distance))
}

// Ground is never called inaccessible if a clear line leads from it to any spot in a polygon
// reach.
pub proof fn no_clear_line_is_fenced_off(
  plan: Plan,
  speeds: Table,
  point: Point,
  robot: Robot,
  goal: Spot,
) {
  require plan.robots.has(robot) and robot.reach is :polygon(_) and robot.reach.has(goal)
  require not is_cut_off(plan.fences, point, goal)
  claim not is_verdict(plan, speeds, point, :fenced_off)

  if robot.reach is :polygon(polygon) and not polygon.has(point.spot()) {
    sight.outline_hides_inside(plan.fences, point, polygon)
  }
}
