// Finds how near a person can get to a robot without ever being seen.
import ./geometry { Point, Shape }
import ./ground { Ground, step_length }
import ./patches { Patch, patches_of }
import ./plan { Robot }
import ./sight { Target, hide_outline }
import ./speeds { Table }
import ./walks { Walks, can_step, can_walk, is_way }

part approach_proofs

// Whether a walk of this many steps or fewer, seen or not, leads to a place in the reach.
spec fn can_walk_into(ground: Ground, reach: Shape, place: Point, steps: Int) -> Bool {
  decreases steps

  if steps < 0 { return false }
  (ground.has(place) and reach.has(place.spot()))
    or (steps > 0 and any next: Point {
      can_step(ground, :any_steps, place, next) and can_walk_into(ground, reach, next, steps - 1)
    })
}

// Whether this is a person's distance from the robot. With no clear line and no walk, nothing is.
spec fn is_distance(ground: Ground, robot: Robot, place: Point, distance: Int) -> Bool {
  opaque

  claim if result { distance >= 0 }

  if robot.reach.has(place.spot())
      or not hide_outline(robot.target.fences(), place, robot.target.outline) {
    return robot.reach.is_at(distance, place)
  }

  distance % step_length == 0
    and can_walk_into(ground, robot.reach, place, distance / step_length)
    and not can_walk_into(ground, robot.reach, place, distance / step_length - 1)
}

pub spec fn is_too_near(
  ground: Ground,
  robot: Robot,
  speeds: Table,
  place: Point,
  distance: Int,
) -> Bool {
  is_distance(ground, robot, place, distance)
    and (robot.reach.has(place.spot()) or speeds.slows_at(distance))
}

// Whether this many unseen steps, or fewer, lead from a start to the place.
pub spec fn is_never_seen(ground: Ground, place: Point, steps: Int) -> Bool {
  can_walk(ground, ground.starts, :unseen_steps, place, steps)
}

// A place that's too near a robot, and a shortest way to it from a start, by unseen steps.
pub data Approach { place: Point, distance: Int, way: List<Point> }

// Whether this is what the report should say of the robot, where none means that it's ok.
pub spec fn is_nearest(found: Approach?, ground: Ground, robot: Robot, speeds: Table) -> Bool {
  (if found is some(near) {
    is_too_near(ground, robot, speeds, near.place, near.distance)
      and is_never_seen(ground, near.place, near.way.size - 1)
      and is_way(ground, ground.starts, :unseen_steps, near.way, near.place)
  })
    and every place: Point, distance: Int, steps: Int {
      if is_never_seen(ground, place, steps)
          and is_too_near(ground, robot, speeds, place, distance) {
        found is some(near)
          and (near.distance, near.way.size - 1, near.place.x, near.place.y)
            <= (distance, steps, place.x, place.y)
      }
    }
}

// The places where a person is never seen.
pub type NeverSeen { pub readonly walks: Walks, patches: List<Patch> }
  claim @walks.sources == @walks.ground.starts
    and @walks.gait == :unseen_steps
    and @walks.max_steps == Int.max_value()
  claim every patch in @patches {
    every place in patch.points { @walks.ground.has(place) }
  }
  claim every place: Point {
    if @walks.leads_to(place, Int.max_value()) {
      any patch in @patches { patch.points.has(place) }
    }
  }

pub fn NeverSeen.new(ground: Ground) -> NeverSeen {
  claim identical(result.walks.ground, ground)

  walks = Walks(ground, ground.starts, :unseen_steps)
  patches = patches_of(walks.places())
  NeverSeen { walks, patches }
}

data Rank { place: Point, distance: Int, steps: Int }

// Of two places that are too near, the one with the lesser key is reported.
fn Rank.key(self) -> (Int, Int, Int, Int) { (@distance, @steps, @place.x, @place.y) }

pub fn NeverSeen.nearest_approach(self, robot: Robot, speeds: Table) -> Approach? {
  claim is_nearest(result, @walks.ground, robot, speeds)

  ground = @walks.ground
  too_near_below = speeds.full_speed_distance()
  in_reach = ground.places_in(robot.reach)
  from_reach = Walks(ground, in_reach, :any_steps, too_near_below / step_length)
  search = Search { robot, too_near_below, from_reach, never_seen: @walks }
  best = search.best_in(@patches)
  prove every place: Point, steps: Int {
    if is_never_seen(ground, place, steps) {
      0 <= @walks.fewest(place) <= steps and @walks.leads_to(place, Int.max_value())
    }
  } by {
    walks.counts_are_fewest(@walks, place, steps)
  }

  prove every place: Point, distance: Int {
    is_too_near(ground, robot, speeds, place, distance) == search.is_too_near(place, distance)
  }

  Rank { place, distance, .. } = try best
  proof walks.counts_are_fewest(@walks, place, @walks.fewest(place))
  Approach { place, distance, way: @walks.way_to(place) }
}

// What's needed to judge each place for one robot.
type Search { robot: read Robot, too_near_below: Int, from_reach: Walks, never_seen: read Walks }
  claim identical(@from_reach.ground, @never_seen.ground) and @from_reach.gait == :any_steps
  claim @too_near_below >= 0 and @from_reach.max_steps == @too_near_below / step_length
  claim every place: Point {
    @from_reach.sources.has(place)
      == (@from_reach.ground.has(place) and @robot.reach.has(place.spot()))
  }

fn Search.best_in(self, patches: [Patch]) -> Rank? {
  proved require every patch in patches {
    every place in patch.points { @never_seen.ground.has(place) }
  }

  claim @is_real(result)
  claim every patch in patches {
    every place in patch.points { @is_no_better(place, result) }
  }

  least_distances = patches.map(patch => patch.least_distance(@robot.reach))
  nearest_first = List.filled_by(patches.size, at => at).sorted_by(at => least_distances[at])
  var best: Rank? = none
  for done, at in nearest_first {
    invariant every earlier in 0..done {
      every place in patches[nearest_first[earlier]].points { @is_no_better(place, best) }
    }

    // A walk is never shorter than the straight line, so no later patch can do better.
    if least_distances[at] > (best?.distance else @too_near_below) {
      prove every later in done..nearest_first.size {
        every place in patches[nearest_first[later]].points { @is_no_better(place, best) }
      } by {
        far_place_is_no_better(self, place, least_distances[nearest_first[later]], best)
      }

      break
    }

    best = @improve(best, patches[at])
  }

  best
}

// The best of the patch's places, or the best so far if that's better.
fn Search.improve(self, best_so_far: Rank?, patch: Patch) -> Rank? {
  proved require @is_real(best_so_far)
    and every place in patch.points { @never_seen.ground.has(place) }
  claim @is_real(result) and is_as_good(result, best_so_far)
  claim every place in patch.points { @is_no_better(place, result) }

  target = @robot.target.narrowed_for(patch.bounds)
  var best = best_so_far
  for at, place in patch.points {
    // The best so far is truly too near, and no place that's been tried beats it.
    invariant @is_real(best) and is_as_good(best, best_so_far)
    invariant every done in 0..at { @is_no_better(patch.points[done], best) }

    if best is some(other) {
      straight = @robot.reach.distance_from(place)
      proof far_place_is_no_better(self, place, straight, best)
      if straight > other.distance { continue }
    }

    distance = @distance_if_too_near(place, target) else continue
    steps = @never_seen.steps_to(place) else panic("a patch has only places that are visited")
    rank = Rank { place, distance, steps }
    if best is not some(other) or rank.key() < other.key() { best = rank }
  }

  best
}

fn Search.distance_if_too_near(self, place: Point, target: Target) -> Int? {
  proved require @never_seen.ground.has(place)
  proved require hide_outline(target.fences(), place, target.outline)
    == hide_outline(@robot.target.fences(), place, @robot.target.outline)
  claim if result is some(distance) { @is_too_near(place, distance) }
  claim every distance: Int {
    if @is_too_near(place, distance) { result == distance }
  }

  steps = @from_reach.steps_to(place)
  proof walked_distance(self, place)
  if steps == 0 { return 0 }
  distance = if target.is_hidden(place) {
    step_length * try steps
  } else {
    straight = @robot.reach.distance_from(place)
    proof straight_distance(self, place, straight)
    straight
  }

  if distance < @too_near_below { distance } else { none }
}
