import random { Rng }
import ./fixtures { at, box, circle, fence_through, polygon, rectangle, segment, speed_table }
import ./geometry { Segment, Shape }
import ./plan { Floor }
import ./walk_model { Model }

// Most lengths are on the places' own grid or a millimetre off it, where the rules have their
// edges.
fn length(edit rng: Rng, most: Int) -> Int {
  round = 50 * rng.below(most / 50 + 1)
  round + [0, 0, 0, 25, 1, -1, rng.below(50)][rng.below(7)]
}

fn point_on(edit rng: Rng, floor: Floor) -> Point {
  at(length(edit rng, floor.width + 200) - 100, length(edit rng, floor.depth + 200) - 100)
}

fn shape_at(edit rng: Rng, corner: Point, size: Int) -> Shape {
  (x, y, wide, deep) = (corner.x, corner.y, 2 + length(edit rng, size), 2 + length(edit rng, size))
  match rng.below(3) {
    0 => circle(x, y, wide)
    1 => rectangle(x, y, x + wide, y + deep)
    else => polygon([(x, y), (x + wide, y + deep / 2), (x - rng.below(50), y + deep)])
  }
}

// A reach that the floor holds, with the point that it's drawn from. A narrow floor may hold none.
fn reach_on(edit rng: Rng, floor: Floor) -> (Point, Shape)? {
  for _ in 0..100 {
    middle = point_on(edit rng, floor)
    reach = shape_at(edit rng, middle, 250)
    if reach.fits_in(floor.bounds()) { return (middle, reach) }
  }

  none
}

// Robots stand alone or in crooked cages. A cage is shut, or has a gap that a sensor may watch.
fn generated_plan(edit rng: Rng) -> Plan? {
  floor = Floor { width: 2 + length(edit rng, 3600), depth: 2 + length(edit rng, 2000) }
  var reaches = List<Shape>(), fences = List<Segment>(), sensors = List<Shape>()
  for _ in 0..=rng.below(3) {
    (middle, reach) = try reach_on(edit rng, floor)
    reaches.push(reach)
    if rng.below(4) == 0 { continue }

    (left, right) = (middle.x - 100 - length(edit rng, 400), middle.x + 300 + length(edit rng, 600))
    (bottom, top) = (middle.y - 200 - length(edit rng, 400), middle.y + 100 + length(edit rng, 600))
    gap = [0, 20, 99, 100, 150, 150, 200][rng.below(7)]
    posts = [
      at(left + gap, bottom),
      at(right, bottom),
      at(right + 90 * rng.below(2), top),
      at(left, top + 70 * rng.below(2)),
      at(left, bottom),
    ]
    fences.append(fence_through(posts))

    // A screen inside the gap hides the robot, so that its distance is that of a walk.
    if rng.below(2) == 0 {
      fences.push(segment(left, bottom + 150, left + gap + 250, bottom + 150))
    }

    if rng.below(3) > 0 {
      margin = 2 + length(edit rng, 200)
      sensors.push(rectangle(left - margin, bottom - margin, left + gap + margin, bottom + margin))
    }
  }

  for _ in 0..rng.below(3) {
    fences.push(Segment { from: point_on(edit rng, floor), to: point_on(edit rng, floor) })
  }

  for _ in 0..rng.below(4) {
    sensors.push(shape_at(edit rng, point_on(edit rng, floor), 900))
  }

  // A sensor's outline may cross itself, and this one may go there and back, as a beam.
  if rng.below(2) == 0 {
    corners = List
      .filled_by(3 + rng.below(4), _ => point_on(edit rng, floor))
      .map(point => (Int(point.x), Int(point.y)))
    sensors.push(
      polygon(if rng.below(2) == 0 { corners } else { corners + corners[..1] + corners.reversed() })
    )
  }

  Plan(floor, reaches, fences, sensors)
}

// No distance, or one that's the same as this, a millimetre off it, or zero.
fn distance_near(edit rng: Rng, distance: Int) -> Int? {
  if rng.below(3) == 0 { return none }
  [distance, distance + 1, max(distance - 1, 0), 0][rng.below(4)]
}

// Each finding gets a box for each of its halves, or one or two that just fit it or are a
// millimetre off on a side.
fn generated_boxes(edit rng: Rng, report: Report) -> List<AcceptedBox> {
  too_near = report.approaches.filter_map(
    near => near.map(found => (Bounds.of([found.place]), found.distance))
  )
  hiding = report.hiding_places.map(found => (found.bounds, found.distance))
  var boxes = List<AcceptedBox>()
  for (Bounds { low, high }, distance) in too_near + hiding {
    if rng.below(5) == 0 {
      middle = (low.x + high.x) / 2
      for bounds in [box(low.x, low.y, middle, high.y), box(middle, low.y, high.x, high.y)] {
        boxes.push(AcceptedBox { bounds, distance: distance_near(edit rng, distance) })
      }

      continue
    }

    for _ in 0..=rng.below(2) {
      off = List.filled_by(4, _ => [0, 0, 0, 0, 1, -1, 900][rng.below(7)])
      bounds = Bounds.of([at(low.x - off[0], low.y - off[1]), at(high.x + off[2], high.y + off[3])])
      boxes.push(AcceptedBox { bounds, distance: distance_near(edit rng, distance) })
    }
  }

  rng.shuffle(edit boxes)
  boxes
}

test "the report and the ways of generated cells match the model" (seed: u64) {
  set_time_limit(120s)
  var rng = random.new(seed)
  for _ in 0..5 { expect_model_report(edit rng) }
}

fn expect_model_report(edit rng: Rng) {
  plan = generated_plan(edit rng) else return expect_model_report(edit rng)
  far = [0, 1 + length(edit rng, 400), 1 + length(edit rng, 2000), 99_000][rng.below(4)]
  speeds = speed_table([(far, 250), (far + 100, 250)])
  (report, model) = (Report(plan, speeds), Model(plan))
  expect report.text() == model.report(speeds)
  for approach in report.approaches {
    if approach is some(near) { expect model.is_shortest_unseen_way(near.way, near.place) }
  }

  var boxed_plan = plan
  boxed_plan.accepted = generated_boxes(edit rng, report)
  boxed = Report(boxed_plan, speeds)
  expect boxed.text() == Model(boxed_plan).report(speeds)

  // Boxes change nothing but the marks and the verdict, which is the last line.
  expect boxed.text().replace(" (accepted)", "").cut_last('\n').0 == report.text().cut_last('\n').0
  expect boxed.ways() == report.ways()
}

// How far a reach stops short of one of the floor's edges.
type Margin = Int where -1 <= it <= 2

test "a plan gets a verdict just when no reach goes beyond an edge" (
  sides: [[Margin; 4]; 2],
  is_round: Bool,
) {
  floor = Floor { width: 200, depth: 201 }
  [left, bottom, right, top] = sides[0]
  diamond = polygon([(left, 90), (90, bottom), (200 - right, 90), (90, 201 - top)])
  [x, y, slack, _] = sides[1]
  disc = circle(100 + x, 100 + y, 99 - slack)
  reaches = if is_round { [disc, diamond] } else { [circle(9, 9, 9), diamond] }
  first_off = reaches.find_where(reach => {
    any along in -9..210 {
      [at(-1, along), at(201, along), at(along, -1), at(along, 202)].any(out => reach.contains(out))
    }
  })

  plan = Plan(floor, reaches, fences: [], sensors: [])
  if first_off is some(robot) {
    expect Report(plan, speed_table([(500, 250)])) fails ReachOffFloor(off) and off.robot == robot
  } else {
    expect Report(plan, speed_table([(500, 250)])).outcome() == :failed
  }
}
