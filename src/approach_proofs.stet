// What the search for the nearest place keeps true, and why it may leave out far places.
part of approach

spec fn Search.is_too_near(self, place: Point, distance: Int) -> Bool {
  is_distance(@never_seen.ground, @robot, place, distance)
    and (@robot.reach.has(place.spot()) or distance < @too_near_below)
}

// Whether the rank, if there is one, is that of a place that's too near and never seen.
spec fn Search.is_real(self, best: Rank?) -> Bool {
  if best is some(rank) {
    @never_seen.ground.has(rank.place)
      and rank.steps == @never_seen.fewest(rank.place)
      and rank.steps >= 0
      and @is_too_near(rank.place, rank.distance)
  }
}

spec fn is_as_good(one: Rank?, other: Rank?) -> Bool {
  if other is some(second) { one is some(first) and first.key() <= second.key() }
}

spec fn Search.is_no_better(self, place: Point, best: Rank?) -> Bool {
  every distance: Int {
    if @is_too_near(place, distance) {
      best is some(rank) and rank.key() <= (distance, @never_seen.fewest(place), place.x, place.y)
    }
  }
}

proof fn walks_go_both_ways(search: Search, place: Point, steps: Int) {
  decreases steps
  claim search.from_reach.leads_to(place, steps)
    == can_walk_into(search.from_reach.ground, search.robot.reach, place, steps)

  if steps > 0 {
    floor = search.from_reach.ground
    prove every next: Point {
      can_step(floor, :any_steps, place, next) == can_step(floor, :any_steps, next, place)
        and search.from_reach.leads_to(next, steps - 1)
          == can_walk_into(floor, search.robot.reach, next, steps - 1)
    } by {
      ground.steps_go_both_ways(floor, place, next)
      walks_go_both_ways(search, next, steps - 1)
    }
  }
}

// Where the reach is in view, the straight distance is the only one.
proof fn straight_distance(search: Search, place: Point, straight: Int) {
  require search.robot.reach.is_at(straight, place)
  require search.robot.reach.has(place.spot())
    or not hide_outline(search.robot.target.fences(), place, search.robot.target.outline)
  claim is_distance(search.never_seen.ground, search.robot, place, straight)
  claim every distance: Int {
    if is_distance(search.never_seen.ground, search.robot, place, distance) { distance == straight }
  } by {
    if search.robot.reach.is_at(distance, place) {
      geometry.distance_is_unique(search.robot.reach, place, distance, straight)
    }
  }
}

// In the reach and where it's hidden, the count of steps gives the distance, if that's too near.
proof fn walked_distance(search: Search, place: Point) {
  require search.never_seen.ground.has(place)
  claim (search.from_reach.fewest(place) == 0) == search.robot.reach.has(place.spot())
  claim if search.robot.reach.has(place.spot())
      or hide_outline(search.robot.target.fences(), place, search.robot.target.outline) {
    (if search.from_reach.fewest(place) >= 0 {
      is_distance(
        search.never_seen.ground,
        search.robot,
        place,
        step_length * search.from_reach.fewest(place),
      )
    })
      and every distance: Int {
        if search.is_too_near(place, distance) {
          distance == step_length * search.from_reach.fewest(place)
        }
      }
  }

  fewest = search.from_reach.fewest(place)
  prove every steps: Int {
    if steps <= search.from_reach.max_steps {
      can_walk_into(search.never_seen.ground, search.robot.reach, place, steps)
        == (0 <= fewest <= steps)
    }
  } by {
    walks_go_both_ways(search, place, steps)
    walks.counts_are_fewest(search.from_reach, place, steps)
  }

  if search.robot.reach.has(place.spot()) { straight_distance(search, place, 0) }
}

proof fn walk_is_no_shorter(ground: Ground, reach: Shape, place: Point, steps: Int, straight: Int) {
  decreases steps
  require can_walk_into(ground, reach, place, steps)
    and straight >= 0
    and reach.is_at_least(straight, place)
  claim straight <= step_length * steps

  if steps > 0 and straight >= step_length {
    prove every next: Point {
      if can_step(ground, :any_steps, place, next)
          and can_walk_into(ground, reach, next, steps - 1) {
        straight <= step_length * steps
      }
    } by {
      geometry.moving_gains_little(reach, place, next, straight - step_length, step_length)
      walk_is_no_shorter(ground, reach, next, steps - 1, straight - step_length)
    }
  }
}

// No person's distance is less than the straight one, so it's never overlooked by leaving out
// what's far.
proof fn distance_is_no_shorter(
  ground: Ground,
  robot: Robot,
  place: Point,
  distance: Int,
  straight: Int,
) {
  require is_distance(ground, robot, place, distance)
    and straight >= 0
    and robot.reach.is_at_least(straight, place)
  claim straight <= distance

  if can_walk_into(ground, robot.reach, place, distance / step_length) {
    walk_is_no_shorter(ground, robot.reach, place, distance / step_length, straight)
  }

  if 0 <= distance < straight {
    geometry.less_is_at_least_too(robot.reach, place, distance + 1, straight)
  }
}

proof fn far_place_is_no_better(search: Search, place: Point, straight: Int, best: Rank?) {
  require straight >= 0 and search.robot.reach.is_at_least(straight, place)
  claim if straight > (best?.distance else search.too_near_below) {
    search.is_no_better(place, best)
  }

  prove every distance: Int {
    if search.is_too_near(place, distance) { straight <= distance }
  } by {
    distance_is_no_shorter(search.never_seen.ground, search.robot, place, distance, straight)
  }
}
