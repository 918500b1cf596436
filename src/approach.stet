// Finds how near a person can get to a robot without ever being seen.
import ./geometry { Point }
import ./ground { Ground, step_length }
import ./patches { Patch, patches_of }
import ./plan { Robot }
import ./speeds { Table }
import ./walks { Walks }

// A place that's too near a robot, and a shortest way to it from a start, by unseen steps.
pub data Approach { place: Point, distance: Int, way: List<Point> }

// The places where a person is never seen.
pub type NeverSeen { ground: read Ground, pub readonly walks: Walks, patches: List<Patch> }

pub fn NeverSeen.new(ground: Ground) -> NeverSeen {
  walks = Walks(ground, ground.starts, :unseen_steps)
  patches = patches_of(walks.places())
  NeverSeen { ground, walks, patches }
}

// Of two places that are too near, the lesser is reported.
data Rank { distance: Int, steps: Int, x: Int, y: Int }

Rank is Ordered

pub fn NeverSeen.nearest_approach(self, robot: Robot, speeds: Table) -> Approach? {
  too_near_below = speeds.full_speed_distance()
  from_reach =
    Walks(@ground, @ground.places_in(robot.reach), :any_steps, too_near_below / step_length)
  nearest_first =
    @patches.map(patch => (patch.least_distance(robot.reach), patch)).sorted_by(pair => pair.0)

  var best: Rank? = none
  for (least_distance, patch) in nearest_first {
    // A walk is never shorter than the straight line, so no later patch can do better.
    if least_distance > (best?.distance else too_near_below) { break }
    for place in patch.places {
      distance = distance_from(robot, from_reach, place) else continue
      if distance >= too_near_below and from_reach.steps_to(place) != 0 { continue }
      steps = @walks.steps_to(place) else panic("a patch has only places that are reached")
      rank = Rank { distance, steps, x: place.x, y: place.y }
      if best is not some(other) or rank < other { best = rank }
    }
  }

  Rank { distance, x, y, .. } = try best
  Approach { place: Point { x, y }, distance, way: @walks.way_to(Point { x, y }) }
}

// It's none if fences hide the reach, and `from_reach` has no walk to the place.
fn distance_from(robot: Robot, from_reach: Walks, place: Point) -> Int? {
  steps = from_reach.steps_to(place)
  if steps == 0 or robot.target.is_hidden(place) { return step_length * try steps }
  robot.reach.distance_from(place)
}
