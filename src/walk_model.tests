// A slow, plain model of --walk, written from the rules that README.md and NOTES.md give. It tries
// every step and every place, and takes from the program only what the map has proved about single
// points.
import ./fixtures { at }
import ./geometry { Point, Shape, turn }
import ./plan { AcceptedBox, Plan }
import ./speeds { Table }

// `steps` has the possible steps from each place: where each leads, and whether it's seen.
pub type Model { plan: read Plan, steps: Map<Point, List<(Point, Bool)>>, starts: List<Point> }

pub fn Model.new(plan: Plan) -> Model {
  var steps = Map<Point, List<(Point, Bool)>>(), starts = List<Point>()
  for x in 0..=plan.floor.width by 50 {
    for y in 0..=plan.floor.depth by 50 {
      place = at(x, y)
      if plan.fences.any(fence => fence.squared_distance(place) < 2500) { continue }
      if min(x, y) == 0 or x + 50 > plan.floor.width or y + 50 > plan.floor.depth {
        starts.push(place)
      }

      steps[place] = []
      for other in [at(x - 50, y), at(x, y - 50)] {
        if not steps.has(other) or is_blocked(plan, other, place) { continue }
        is_seen = plan.sensors.any(sensor => touches(sensor, other, place))
        steps[place].push((other, is_seen))
        steps[other].push((place, is_seen))
      }
    }
  }

  Model { plan, steps, starts }
}

// A step is nearest to a post or to a circle's centre at one of its whole millimetres.
fn millimetres(from: Point, to: Point) -> List<Point> {
  List.filled_by(
    51,
    along => at(from.x + along * (to.x - from.x) / 50, from.y + along * (to.y - from.y) / 50),
  )
}

fn is_blocked(plan: Plan, from: Point, to: Point) -> Bool {
  plan.fences.any(fence => {
    fence.squared_distance(from) <= 10_000
      and millimetres(from, to).any(point => fence.squared_distance(point) < 2500)
  })
}

fn touches(sensor: Shape, from: Point, to: Point) -> Bool {
  if sensor.distance_from(from) > 50 { return false }
  if sensor.contains(from) or millimetres(from, to).any(point => sensor.contains(point)) {
    return true
  }

  // A sliver can cross the step between two whole millimetres.
  :polygon(polygon) = sensor else return false
  any corner in 0..polygon.corners.size {
    (a, b) = (polygon.edge(corner).from, polygon.edge(corner).to)
    turn(a, b, from) * turn(a, b, to) < 0 and turn(from, to, a) * turn(from, to, b) < 0
  }
}

fn Model.spread(self, sources: [Point], takes_seen: Bool) -> Map<Point, Int> {
  var counts = Map.of(sources, source => (source, 0)), queue = copy sources, done = 0
  while done < queue.size {
    place = queue[done]
    for (next, is_seen) in @steps[place] {
      if (takes_seen or not is_seen) and not counts.has(next) {
        counts[next] = counts[place] + 1
        queue.push(next)
      }
    }

    done += 1
  }

  counts
}

pub fn Model.is_shortest_unseen_way(self, way: [Point], goal: Point) -> Bool {
  @starts.has(way[0])
    and way.last() == goal
    and way.size - 1 == @spread(@starts, false)[goal]
    and every index in 1..way.size { @steps[way[index - 1]].has((way[index], false)) }
}

pub fn Model.report(self, speeds: Table) -> Text {
  never_seen = @spread(@starts, false)
  highest = speeds.rows.map(row => row.speed).max() else 0
  var lines = List<Text>(), has_failed = false
  for index, robot in @plan.robots {
    to_reach = @spread(@steps.keys().filter(place => robot.reach.contains(place)), true)
    too_near = never_seen.filter_map((place, steps) => {
      is_in_reach = robot.reach.contains(place)
      distance = if not is_in_reach and robot.target.is_hidden(place) {
        50 * try to_reach.get(place)
      } else {
        robot.reach.distance_from(place)
      }

      if not is_in_reach and speeds.speed_at(distance) == highest { return none }
      (distance, steps, place.x, place.y)
    })

    has_failed = has_failed or not too_near.is_empty()
    lines.push(match too_near.sorted().first() {
      none => "robots[{index}]: ok"
      some((distance, _, x, y)) => "robots[{index}]: too near at ({x}, {y}), {distance} mm"
    })
  }

  hiding = @hiding_lines(never_seen, speeds)
  has_warned = hiding.any(line => not line.ends_with(" (accepted)"))
  verdict = if has_failed { "FAIL" } else if has_warned { "WARN" } else { "PASS" }
  (lines + hiding + [verdict]).join("\n")
}

// `xs`, `ys` and `distance` are the numbers that a hiding place's line gives.
fn Model.marked(self, line: Str, xs: [Int], ys: [Int], distance: Int, speeds: Table) -> Text {
  for AcceptedBox { bounds: box, distance: least } in @plan.accepted {
    if least is none and (distance == 0 or speeds.speed_at(distance) == 0) { continue }
    if least is some(given) and distance < given { continue }
    if xs.all(x => box.low.x <= x <= box.high.x) and ys.all(y => box.low.y <= y <= box.high.y) {
      return "{line} (accepted)"
    }
  }

  line
}

fn Model.hiding_lines(self, never_seen: Map<Point, Int>, speeds: Table) -> List<Text> {
  var grouped = Set.of(never_seen.keys()), found = List<(Int, Int, Int, Int, Int, Int)>()
  for first, _ in @spread(@starts, true) {
    if grouped.has(first) { continue }
    group = @spread([first], false).keys()
    grouped.extend(group)
    if not group.any(place => @steps[place].count(((_, is_seen)) => not is_seen) == 4) { continue }

    distances =
      @plan.robots.map(robot => group.map(place => robot.reach.distance_from(place)).sorted()[0])
    least = distances.sorted()[0]
    (xs, ys) = (group.map(place => place.x).sorted(), group.map(place => place.y).sorted())
    found.push(
      (least, xs[0], ys[0], xs[xs.size - 1], ys[ys.size - 1], distances.find(least) else -1)
    )
  }

  found.sorted().map(((distance, left, bottom, right, top, robot)) => {
    extent = "({left}, {bottom}) to ({right}, {top})"
    line = "hiding place: {extent}, {distance} mm from robots[{robot}]"
    @marked(line, [left, right], [bottom, top], distance, speeds)
  })
}
