// The check that --walk prints.
import parallel
import ./approach { Approach, NeverSeen, is_nearest, is_never_seen, is_too_near }
import ./geometry { Bounds, Point, Shape, Spot }
import ./ground { Ground }
import ./hiding { HidingPlace, hiding_places }
import ./plan { AcceptedBox, Floor, Plan }
import ./speeds { Table }

pub table Outcome | word: Str | exit_code: u8 {
  passed          | "PASS"    | 0
  warned          | "WARN"    | 0
  failed          | "FAIL"    | 4
}

// `approaches` has an entry for each robot, which is none if that robot is ok.
pub type Report {
  pub readonly approaches: List<Approach?>,
  pub readonly hiding_places: List<HidingPlace>,
  pub readonly accepted: List<AcceptedBox>,
  pub readonly speeds: Table,
}

// Whether every part of the reach is on the floor, which includes its edge.
spec fn lies_on(floor: Floor, reach: Shape) -> Bool {
  every spot: Spot {
    if reach.has(spot) {
      0 <= spot.x <= floor.width * spot.scale and 0 <= spot.y <= floor.depth * spot.scale
    }
  }
}

// `robot` counts from zero.
pub data ReachOffFloor { robot: Int }

pub fn Report.new(plan: Plan, speeds: Table) -> Report {
  // The plan says nothing of the ground beyond the floor, so no verdict may depend on it.
  claim if Ground(plan) succeeds {
    succeeds == every robot in plan.robots { lies_on(plan.floor, robot.reach) }
  }

  // The reach that's named is the first such one, on a floor that isn't too large.
  claim if fails ReachOffFloor { robot } {
    Ground(plan) succeeds
      and 0 <= robot < plan.robots.size
      and not lies_on(plan.floor, plan.robots[robot].reach)
      and every earlier in 0..robot { lies_on(plan.floor, plan.robots[earlier].reach) }
  }

  claim if succeeds and Ground(plan) returns ground {
    result.approaches.size == plan.robots.size and every at, robot in plan.robots {
      is_nearest(result.approaches[at], ground, robot, speeds)
    }
  }

  // The check fails exactly when unseen steps lead to a place that's too near a robot.
  claim if succeeds and Ground(plan) returns ground {
    (result.outcome() == :failed) == any robot in plan.robots {
      any place: Point, distance: Int, steps: Int {
        is_never_seen(ground, place, steps) and is_too_near(ground, robot, speeds, place, distance)
      }
    }
  }

  claim if succeeds {
    result.accepted == plan.accepted and identical(result.speeds, speeds)
  }

  ground = Ground(plan)
  for at, robot in plan.robots {
    if not robot.reach.fits_in(plan.floor.bounds()) { fail ReachOffFloor { robot: at } }
  }

  never_seen = NeverSeen(ground)
  Report {
    approaches: parallel.map(plan.robots, robot => never_seen.nearest_approach(robot, speeds)),
    hiding_places: hiding_places(never_seen.walks, plan.robots),
    accepted: plan.accepted,
    speeds,
  }
}

// A box includes its edges.
spec fn holds(box: Bounds, point: Point) -> Bool {
  box.low.x <= point.x <= box.high.x and box.low.y <= point.y <= box.high.y
}

// Whether a single box holds the hiding place, and allows one that's so near a robot.
spec fn Report.is_accepted(self, found: HidingPlace) -> Bool {
  any box in @accepted {
    holds(box.bounds, found.bounds.low)
      and holds(box.bounds, found.bounds.high)
      and match box.distance {
        some(least) => found.distance >= least
        none => found.distance != 0 and @speeds.speed_at(found.distance) != 0
      }
  }
}

fn Report.accepts(self, found: HidingPlace) -> Bool {
  claim result == @is_accepted(found)

  may_robots_move = found.distance != 0 and @speeds.speed_at(found.distance) > 0
  @accepted.any(box => {
    box.bounds.contains(found.bounds.low)
      and box.bounds.contains(found.bounds.high)
      and if box.distance is some(least) { least <= found.distance } else { may_robots_move }
  })
}

pub fn Report.outcome(self) -> Outcome {
  claim (result == :passed)
    == ((every approach in @approaches { approach is none })
      and every found in @hiding_places { @is_accepted(found) })

  // Nobody can hide at a reach, or where no row lets the robots move, and get a pass, unless a box
  // round that place gives such a distance in figures.
  claim if result == :passed {
    every found in @hiding_places {
      (found.distance != 0
          and any row in @speeds.rows { row.distance <= found.distance and row.speed > 0 })
        or any box in @accepted {
          holds(box.bounds, found.bounds.low)
            and box.distance is some(least)
            and least <= found.distance
        }
    }
  }

  // A pass leaves no part of a hiding place outside what's been accepted.
  claim if result == :passed {
    every found in @hiding_places {
      every point: Point {
        if holds(found.bounds, point) {
          any box in @accepted { holds(box.bounds, point) }
        }
      }
    }
  }

  // No box lifts a failure. A robot's line gives only the nearest place, and there may be others.
  if @approaches.any(approach => approach is not none) { return :failed }
  if @hiding_places.all(found => @accepts(found)) { :passed } else { :warned }
}

// The way to each place that's reported as too near.
pub fn Report.ways(self) -> List<List<Point>> { @approaches.filter_map(approach => approach?.way) }

// The last line has no newline.
pub fn Report.text(self) -> Text {
  var text = ""
  for robot, approach in @approaches {
    text.add(match approach {
      none => "robots[{robot}]: ok\n"
      some(Approach { place, distance, .. }) =>
        "robots[{robot}]: too near at {pair(place)}, {distance} mm\n"
    })
  }

  for found in @hiding_places {
    HidingPlace { bounds, distance, robot } = found
    extent = "{pair(bounds.low)} to {pair(bounds.high)}"
    mark = if @accepts(found) { " (accepted)" } else { "" }
    text.add("hiding place: {extent}, {distance} mm from robots[{robot}]{mark}\n")
  }

  text + @outcome().word
}

fn pair(point: Point) -> Text { "({point.x}, {point.y})" }
