// Finds where a person who has been seen on the way in can then move about unseen.
import parallel
import ./geometry { Bounds, Point }
import ./ground { Direction, Ground, neighbour, step_length }
import ./patches { patches_of }
import ./plan { Robot }
import ./walks { Walks }

// `distance` is the least straight one to any reach, and `robot` is the first with a reach that
// near.
pub data HidingPlace { bounds: Bounds, distance: Int, robot: Int }

// The nearest to a robot comes first.
pub fn hiding_places(never_seen: Walks, robots: [Robot]) -> List<HidingPlace> {
  ground = never_seen.ground
  var is_grouped = List.filled(ground.columns, List.filled(ground.rows, false))
  var groups = List<List<Point>>()
  for place in Walks(ground, ground.starts, :any_steps).places() {
    if never_seen.visits(place) or is_grouped[place.x / step_length][place.y / step_length] {
      continue
    }

    if Direction.all.all(direction => ground.step(place, direction) == :unseen) {
      groups.push(gather(ground, place, edit is_grouped))
    }
  }

  parallel.map(groups, group => HidingPlace.of(group, robots)).sorted_by(hiding_place => {
    Bounds { low, high } = hiding_place.bounds
    (hiding_place.distance, low.x, low.y, high.x, high.y)
  })
}

// The places that unseen steps join to this one. Unlike a Walks, it takes time for just those.
fn gather(ground: Ground, first: Point, edit is_grouped: List<List<Bool>>) -> List<Point> {
  proved require ground.has(first)

  var group = List<Point>(), waiting: List<Point> = [first]
  while waiting.pop() is some(place) {
    if replace(edit is_grouped[place.x / step_length][place.y / step_length], true) { continue }
    group.push(place)
    for direction in Direction.all {
      if ground.step(place, direction) == :unseen { waiting.push(neighbour(place, direction)) }
    }
  }

  group
}

fn HidingPlace.of(group: [Point], robots: [Robot]) -> HidingPlace {
  patches = patches_of(group)
  var pairings = List<(Int, Int, Int)>()
  for robot, Robot { reach, .. } in robots {
    for at, patch in patches { pairings.push((patch.least_distance(reach), robot, at)) }
  }

  var best = (robots[0].reach.distance_from(group[0]), 0)
  for (least_distance, robot, at) in pairings.sorted() {
    if (least_distance, robot) >= best { break }
    for place in patches[at].points {
      found = (robots[robot].reach.distance_from(place), robot)
      if found < best { best = found }
    }
  }

  HidingPlace { bounds: Bounds.of(group), distance: best.0, robot: best.1 }
}
