// Finds once, for a patch of the floor, which parts of the plan matter there. Each of the patch's
// points then looks at just those.
part of safety

type Nearby {
  plan: read Plan,
  patch: read Patch,
  range: Int,  // Every point is nearer than this to some reach.
  reaches: List<Shape>,
  sensors: List<Shape>,
  in_reach: Set<Point>,
  fenced_off: Set<Point>,
}
  claim @range > 0
  claim every point in @patch.points {
    any robot in @plan.robots { not robot.reach.is_at_least(@range, point) }
  }
  // Nothing is added. A reach is only left out if it's out of range, and a sensor if it's apart.
  claim every reach in @reaches {
    any robot in @plan.robots { robot.reach == reach }
  }
  claim every robot in @plan.robots {
    @reaches.has(robot.reach) or is_out_of_range(robot.reach, @range, @patch)
  }
  claim every sensor in @sensors { @plan.sensors.has(sensor) }
  claim every sensor in @plan.sensors { @sensors.has(sensor) or is_out_of_range(sensor, 1, @patch) }
  claim every point in @patch.points { @in_reach.has(point) == is_in_reach(@plan, point) }
  claim every point in @patch.points {
    @in_reach.has(point) or @fenced_off.has(point) == is_behind_fences(@plan, point)
  }

spec fn is_out_of_range(shape: Shape, range: Int, patch: Patch) -> Bool {
  opaque

  every point in patch.points { shape.is_at_least(range, point) }
}

proof fn out_of_range_is_outside(shape: Shape, range: Int, patch: Patch, point: Point) {
  require range > 0 and patch.points.has(point)
  claim if is_out_of_range(shape, range, patch) { not shape.has(point.spot()) }
}

fn Nearby.new(plan: Plan, patch: Patch) -> Nearby {
  claim identical(result.plan, plan) and identical(result.patch, patch)

  reaches = plan.robots.map(robot => robot.reach)
  range = reaches.map(reach => patch.range_of(reach)).min() else panic("a plan has a robot")

  // A point in a reach needs no look past the fences, which is slowest from there.
  in_reach = Set.of(points_in(reaches, patch))
  outside = patch.points.filter(point => not in_reach.has(point))
  Nearby {
    plan,
    patch,
    range,
    reaches: shapes_within(range, patch, reaches),
    sensors: shapes_within(1, patch, plan.sensors),
    in_reach,
    fenced_off: Set.of(points_behind_fences(plan, patch, outside)),
  }
}

fn shapes_within(range: Int, patch: Patch, shapes: [Shape]) -> List<Shape> {
  proved require range > 0
  claim every shape in result { shapes.has(shape) }
  claim every shape in shapes { result.has(shape) or is_out_of_range(shape, range, patch) }

  prove every shape in shapes {
    every point in patch.points {
      if patch.least_distance(shape) >= range { shape.is_at_least(range, point) }
    }
  } by {
    geometry.less_is_at_least_too(shape, point, range, patch.least_distance(shape))
  }

  shapes.filter(shape => patch.least_distance(shape) < range)
}

fn points_in(shapes: [Shape], patch: Patch) -> List<Point> {
  claim every point in patch.points {
    result.has(point) == any shape in shapes { shape.has(point.spot()) }
  }

  touching = shapes_within(1, patch, shapes)
  prove every point in patch.points {
    every shape in shapes {
      if shape.has(point.spot()) { touching.has(shape) }
    }
  } by {
    out_of_range_is_outside(shape, 1, patch, point)
  }

  patch.points.filter(point => touching.any(shape => shape.contains(point)))
}

// The robots nearest to the patch are the likeliest to be in view, so the others are often not
// looked for.
fn points_behind_fences(plan: Plan, patch: Patch, take points: List<Point>) -> List<Point> {
  claim every point in old points { result.has(point) == is_behind_fences(plan, point) }

  distances = plan.robots.map(robot => patch.least_distance(robot.reach))
  nearest_first = List.filled_by(plan.robots.size, at => at).sorted_by(at => distances[at])
  var hidden = points
  for done, at in nearest_first {
    invariant every point in old points {
      hidden.has(point) == every earlier in 0..done {
        is_hidden_from(plan, plan.robots[nearest_first[earlier]], point)
      }
    }

    if hidden.is_empty() { break }
    hidden = hidden_from(plan, plan.robots[at], hidden)
  }

  hidden
}

// Those of the points from which fences cut every line to the robot.
fn hidden_from(plan: Plan, robot: Robot, points: [Point]) -> List<Point> {
  require points.size > 0
  proved require plan.robots.has(robot)
  claim every point: Point {
    result.has(point) == (points.has(point) and is_hidden_from(plan, robot, point))
  }

  target = robot.target.narrowed_for(Bounds.of(points))
  points.filter(point => target.is_hidden(point))
}

fn Nearby.is_covered(self, point: Point) -> Bool {
  proved require @patch.points.has(point)
  claim result == is_covered(@plan, point)

  prove every sensor in @plan.sensors {
    if sensor.has(point.spot()) { @sensors.has(sensor) }
  } by {
    out_of_range_is_outside(sensor, 1, @patch, point)
  }

  @sensors.any(sensor => sensor.contains(point))
}

// A robot counts even if it's behind a fence, which can only lower the speed.
fn Nearby.separation(self, point: Point) -> Int {
  proved require @patch.points.has(point)
  claim is_separation(@plan, point, result)
  claim every robot in @plan.robots {
    every less in 0..result { robot.reach.is_at_least(less + 1, point) }
  }

  distances = @reaches.map(reach => reach.distance_from(point))
  least = distances.min() else panic("the nearest reach is within range")
  prove every at, reach in @reaches {
    every less in 0..=least { reach.is_at_least(less, point) }
  } by {
    geometry.less_is_at_least_too(reach, point, less, distances[at])
  }

  // The reaches that were left out are farther off.
  prove least < @range
  prove every robot in @plan.robots {
    every less in 0..=least { robot.reach.is_at_least(less, point) }
  } by {
    if not @reaches.has(robot.reach) {
      geometry.less_is_at_least_too(robot.reach, point, less, @range)
    }
  }

  least
}
