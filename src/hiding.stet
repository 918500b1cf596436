// Finds where a person who has been seen on the way in can then move about unseen.
import parallel
import ./geometry { Bounds, Point }
import ./ground { Direction, Ground, neighbour, step_length }
import ./patches { patches_of }
import ./plan { Robot }
import ./walks { Walks }

// `distance` is the least straight one to any reach, and `robot` is the first with a reach that
// near.
pub data HidingPlace { bounds: Bounds, distance: Int, robot: Int }

// The nearest to a robot comes first.
pub fn hiding_places(never_seen: Walks, robots: [Robot]) -> List<HidingPlace> {
  ground = never_seen.ground
  var is_grouped = List.filled(ground.columns, List.filled(ground.rows, false))
  var groups = List<List<Point>>()
  for place in Walks(ground, ground.starts, :any_steps).places() {
    if never_seen.visits(place) or is_grouped[place.x / step_length][place.y / step_length] {
      continue
    }

    if Direction.all.all(direction => ground.step(place, direction) == :unseen) {
      groups.push(gather(ground, place, edit is_grouped))
    }
  }

  parallel.map(groups, group => HidingPlace.of(group, robots)).sorted_by(hiding_place => {
    Bounds { low, high } = hiding_place.bounds
    (hiding_place.distance, low.x, low.y, high.x, high.y)
  })
}

// The places that unseen steps join to this one. Unlike a Walks, it takes time for just those.
fn gather(ground: Ground, first: Point, edit is_grouped: List<List<Bool>>) -> List<Point> {
  proved require ground.has(first)

  var group = List<Point>(), waiting: List<Point> = [first]
  while waiting.pop() is some(place) {
    if replace(edit is_grouped[place.x / step_length][place.y / step_length], true) { continue }
    group.push(place)
    for direction in Direction.all {
      if ground.step(place, direction) == :unseen { waiting.push(neighbour(place, direction)) }
    }
  }

  group
}

// How near a robot's reach is. Of two, the lesser is the nearer, or else the earlier robot's.
data Nearness { distance: Int, robot: Int }

Nearness is Ordered

// None of the places in the patch with this index is nearer to the robot than `at_best`.
data Prospect { at_best: Nearness, patch: Int }

Prospect is Ordered

fn HidingPlace.of(group: [Point], robots: [Robot]) -> HidingPlace {
  patches = patches_of(group)
  var prospects = List<Prospect>()
  for robot, Robot { reach, .. } in robots {
    for at, patch in patches {
      at_best = Nearness { distance: patch.least_distance(reach), robot }
      prospects.push(Prospect { at_best, patch: at })
    }
  }

  var nearest = Nearness { distance: robots[0].reach.distance_from(group[0]), robot: 0 }
  for Prospect { at_best, patch } in prospects.sorted() {
    // The best prospects come first, so no later one can do better.
    if at_best >= nearest { break }
    robot = at_best.robot
    for place in patches[patch].points {
      found = Nearness { distance: robots[robot].reach.distance_from(place), robot }
      if found < nearest { nearest = found }
    }
  }

  HidingPlace { bounds: Bounds.of(group), distance: nearest.distance, robot: nearest.robot }
}
