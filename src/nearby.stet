// Finds once, for a patch of the floor, which parts of the plan matter there. Each of the patch's
// places then looks at just those.
part of safety

type Nearby {
  plan: read Plan,
  patch: read Patch,
  range: Int,  // Every place is nearer than this to some reach.
  reaches: List<Shape>,
  sensors: List<Shape>,
  in_reach: Set<Point>,
  fenced_off: Set<Point>,
}
  claim @range > 0
  claim every place in @patch.places {
    any robot in @plan.robots { not robot.reach.is_at_least(@range, place) }
  }
  // Nothing is added. A reach is only left out if it's out of range, and a sensor if it's apart.
  claim every reach in @reaches {
    any robot in @plan.robots { robot.reach == reach }
  }
  claim every robot in @plan.robots {
    @reaches.has(robot.reach) or keeps_away(robot.reach, @range, @patch)
  }
  claim every sensor in @sensors { @plan.sensors.has(sensor) }
  claim every sensor in @plan.sensors { @sensors.has(sensor) or keeps_away(sensor, 1, @patch) }
  claim every place in @patch.places { @in_reach.has(place) == is_in_reach(@plan, place) }
  claim every place in @patch.places {
    @in_reach.has(place) or @fenced_off.has(place) == is_behind_fences(@plan, place)
  }

spec fn keeps_away(shape: Shape, range: Int, patch: Patch) -> Bool {
  opaque

  every place in patch.places { shape.is_at_least(range, place) }
}

proof fn kept_away_is_outside(shape: Shape, range: Int, patch: Patch, point: Point) {
  require range > 0 and patch.places.has(point)
  claim if keeps_away(shape, range, patch) { not shape.has(point.spot()) }
}

fn Nearby.new(plan: Plan, patch: Patch) -> Nearby {
  claim identical(result.plan, plan) and identical(result.patch, patch)

  reaches = plan.robots.map(robot => robot.reach)
  range = reaches.map(reach => patch.range_of(reach)).min() else panic("a plan has a robot")

  // A place in a reach needs no look past the fences, which is slowest from there.
  in_reach = Set.of(places_in(reaches, patch))
  outside = patch.places.filter(place => not in_reach.has(place))
  Nearby {
    plan,
    patch,
    range,
    reaches: shapes_within(range, patch, reaches),
    sensors: shapes_within(1, patch, plan.sensors),
    in_reach,
    fenced_off: Set.of(places_behind_fences(plan, patch, outside)),
  }
}

fn shapes_within(range: Int, patch: Patch, shapes: [Shape]) -> List<Shape> {
  proved require range > 0
  claim every shape in result { shapes.has(shape) }
  claim every shape in shapes { result.has(shape) or keeps_away(shape, range, patch) }

  prove every shape in shapes {
    every place in patch.places {
      if patch.least_distance(shape) >= range { shape.is_at_least(range, place) }
    }
  } by {
    geometry.less_is_at_least_too(shape, place, range, patch.least_distance(shape))
  }

  shapes.filter(shape => patch.least_distance(shape) < range)
}

fn places_in(shapes: [Shape], patch: Patch) -> List<Point> {
  claim every place in patch.places {
    result.has(place) == any shape in shapes { shape.has(place.spot()) }
  }

  touching = shapes_within(1, patch, shapes)
  prove every place in patch.places {
    every shape in shapes {
      if shape.has(place.spot()) { touching.has(shape) }
    }
  } by {
    kept_away_is_outside(shape, 1, patch, place)
  }

  patch.places.filter(place => touching.any(shape => shape.contains(place)))
}

// The robots nearest to the patch are the likeliest to be in view, so the others are often not
// looked for.
fn places_behind_fences(plan: Plan, patch: Patch, take places: List<Point>) -> List<Point> {
  claim every place in old places { result.has(place) == is_behind_fences(plan, place) }

  distances = plan.robots.map(robot => patch.least_distance(robot.reach))
  nearest_first = List.filled_by(plan.robots.size, at => at).sorted_by(at => distances[at])
  var hidden = places
  for done, at in nearest_first {
    invariant every place in old places {
      hidden.has(place) == every earlier in 0..done {
        is_hidden_from(plan, plan.robots[nearest_first[earlier]], place)
      }
    }

    if hidden.is_empty() { break }
    hidden = hidden_from(plan, plan.robots[at], hidden)
  }

  hidden
}

// Those of the places from which fences cut every line to the robot.
fn hidden_from(plan: Plan, robot: Robot, places: [Point]) -> List<Point> {
  require places.size > 0
  proved require plan.robots.has(robot)
  claim every place: Point {
    result.has(place) == (places.has(place) and is_hidden_from(plan, robot, place))
  }

  target = robot.target.seen_from(Bounds.of(places))
  places.filter(place => target.is_hidden(place))
}

fn Nearby.is_covered(self, point: Point) -> Bool {
  proved require @patch.places.has(point)
  claim result == is_covered(@plan, point)

  prove every sensor in @plan.sensors {
    if sensor.has(point.spot()) { @sensors.has(sensor) }
  } by {
    kept_away_is_outside(sensor, 1, @patch, point)
  }

  @sensors.any(sensor => sensor.contains(point))
}

// A robot counts even if it's behind a fence, which can only lower the speed.
fn Nearby.separation(self, point: Point) -> Int {
  proved require @patch.places.has(point)
  claim is_separation(@plan, point, result)
  claim every robot in @plan.robots {
    every less in 0..result { robot.reach.is_at_least(less + 1, point) }
  }

  distances = @reaches.map(reach => reach.distance_from(point))
  least = distances.min() else panic("the nearest reach is within range")
  prove every at, reach in @reaches {
    every less in 0..=least { reach.is_at_least(less, point) }
  } by {
    geometry.less_is_at_least_too(reach, point, less, distances[at])
  }

  // The reaches that were left out are farther off.
  prove least < @range
  prove every robot in @plan.robots {
    every less in 0..=least { robot.reach.is_at_least(less, point) }
  } by {
    if not @reaches.has(robot.reach) {
      geometry.less_is_at_least_too(robot.reach, point, less, @range)
    }
  }

  least
}
