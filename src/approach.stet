// Finds how near a person can get to a robot without ever being seen.
import ./geometry { Point, Shape }
import ./ground { Ground, step_length }
import ./patches { Patch, patches_of }
import ./plan { Robot }
import ./sight { Target }
import ./speeds { Table }
import ./walks { Walks }

// A place that's too near a robot, and a shortest way to it from a start, by unseen steps.
pub data Approach { place: Point, distance: Int, way: List<Point> }

// The places where a person is never seen.
pub type NeverSeen { pub readonly walks: Walks, patches: List<Patch> }
  claim every patch in @patches {
    every place in patch.places { @walks.ground.has(place) }
  }

pub fn NeverSeen.new(ground: Ground) -> NeverSeen {
  walks = Walks(ground, ground.starts, :unseen_steps)
  patches = patches_of(walks.places())
  NeverSeen { walks, patches }
}

// Of two places that are too near, the lesser is reported.
data Rank { distance: Int, steps: Int, x: Int, y: Int }

Rank is Ordered

pub fn NeverSeen.nearest_approach(self, robot: Robot, speeds: Table) -> Approach? {
  too_near_below = speeds.full_speed_distance()
  ground = @walks.ground
  from_reach =
    Walks(ground, ground.places_in(robot.reach), :any_steps, too_near_below / step_length)
  least_distances = @patches.map(patch => patch.least_distance(robot.reach))
  nearest_first = List.filled_by(@patches.size, at => at).sorted_by(at => least_distances[at])

  // A walk is never shorter than the straight line, so what's too far in a straight line is left
  // out.
  var best: Rank? = none
  for at in nearest_first {
    if least_distances[at] > (best?.distance else too_near_below) { break }
    patch = @patches[at]
    target = robot.target.seen_from(patch.bounds)
    for place in patch.places {
      if best is some(other) and robot.reach.distance_from(place) > other.distance { continue }
      distance = distance_from(robot.reach, target, from_reach, place) else continue
      if distance >= too_near_below and from_reach.steps_to(place) != 0 { continue }
      steps = @walks.steps_to(place) else panic("a patch has only places that are reached")
      rank = Rank { distance, steps, x: place.x, y: place.y }
      if best is not some(other) or rank < other { best = rank }
    }
  }

  Rank { distance, x, y, .. } = try best
  Approach { place: Point { x, y }, distance, way: @walks.way_to(Point { x, y }) }
}

// It's none if fences hide the reach, and `from_reach` has no walk to the place.
fn distance_from(reach: Shape, target: Target, from_reach: Walks, place: Point) -> Int? {
  proved require from_reach.ground.has(place)

  steps = from_reach.steps_to(place)
  if steps == 0 or target.is_hidden(place) { return step_length * try steps }
  reach.distance_from(place)
}
