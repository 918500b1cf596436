// Finds where steps lead from some places, and how few it takes.
import ./geometry { Point }
import ./ground { Direction, Ground, Step, is_aligned, neighbour, step_length }

pub table Gait | takes_seen_steps: Bool {
  any_steps    | true
  unseen_steps | false
}

fn Gait.takes(self, step: Step) -> Bool {
  match step {
    :impossible => false
    :seen => @takes_seen_steps
    :unseen => true
  }
}

pub spec fn can_step(ground: Ground, gait: Gait, from: Point, to: Point) -> Bool {
  ground.between(from, to) == :unseen or (gait == :any_steps and ground.between(from, to) == :seen)
}

// Whether a walk of this many steps, or fewer, leads from one of the sources to the place.
pub spec fn can_walk(
  ground: Ground,
  sources: [Point],
  gait: Gait,
  place: Point,
  steps: Int,
) -> Bool {
  decreases steps

  if steps < 0 { return false }
  sources.has(place)
    or (steps > 0 and any last: Point {
      can_step(ground, gait, last, place) and can_walk(ground, sources, gait, last, steps - 1)
    })
}

pub spec fn is_way(
  ground: Ground,
  sources: [Point],
  gait: Gait,
  way: [Point],
  goal: Point,
) -> Bool {
  way.size > 0
    and sources.has(way[0])
    and way[way.size - 1] == goal
    and every at in 1..way.size { can_step(ground, gait, way[at - 1], way[at]) }
}

const unvisited = -1

// The fewest steps to each place, by column and then by row.
type Counts { columns: List<List<i32>> }

spec fn Counts.at(self, place: Point) -> Int {
  opaque

  if not is_aligned(place) { return unvisited }
  column = @columns.get(place.x / step_length) else return unvisited
  column.get(place.y / step_length) else unvisited
}

fn Counts.new(ground: Ground) -> Counts {
  claim every place: Point { result.at(place) == unvisited }

  Counts { columns: List.filled(ground.columns, List.filled(ground.rows, i32(unvisited))) }
}

fn Counts.get(self, place: Point) -> Int {
  proved require is_aligned(place)
  claim result == @at(place)

  @columns[place.x / step_length][place.y / step_length]
}

fn Counts.set(edit self, place: Point, count: Int) {
  proved require is_aligned(place)
  claim every other: Point {
    @at(other) == if other == place { count } else { (old self).at(other) }
  }

  @columns[place.x / step_length][place.y / step_length] = i32(count)
}

pub type Walks {
  pub readonly ground: read Ground,
  pub readonly sources: [Point],
  pub readonly gait: Gait,
  pub readonly max_steps: Int,
  counts: Counts,
}
  claim is_sound(@counts, @ground, @sources, @gait, @max_steps)
  claim is_complete(@counts, @ground, @gait, @max_steps)

// Just the sources have a count of zero, and each higher count is a step from one that's one less.
spec fn is_sound(counts: Counts, ground: Ground, sources: [Point], gait: Gait, most: Int) -> Bool {
  (every place: Point { unvisited <= counts.at(place) <= most })
    and (every place: Point {
      if counts.at(place) != unvisited { ground.has(place) }
    })
    and (every place: Point { (counts.at(place) == 0) == sources.has(place) })
    and every place: Point {
      if counts.at(place) > 0 {
        any last: Point {
          can_step(ground, gait, last, place) and counts.at(last) == counts.at(place) - 1
        }
      }
    }
}

// Every step has been followed from each place whose count is below `most`.
spec fn is_complete(counts: Counts, ground: Ground, gait: Gait, most: Int) -> Bool {
  every from: Point {
    every to: Point {
      if can_step(ground, gait, from, to) and 0 <= counts.at(from) < most {
        0 <= counts.at(to) <= counts.at(from) + 1
      }
    }
  }
}

// It leaves out the places that are more than `max_steps` away.
pub fn Walks.new(
  ground: Ground,
  sources: [Point],
  gait: Gait,
  max_steps: Int = Int.max_value(),
) -> Walks {
  require max_steps >= 0
  proved require every source in sources { ground.has(source) }
  claim identical(result.ground, ground) and result.sources == sources
  claim result.gait == gait and result.max_steps == max_steps

  var counts = Counts(ground)
  for at, source in sources {
    invariant every place: Point {
      counts.at(place) == if sources[..at].has(place) { 0 } else { unvisited }
    }

    counts.set(source, 0)
  }

  var frontier = copy sources, steps = 0
  while not frontier.is_empty() and steps < max_steps {
    invariant is_sound(counts, ground, sources, gait, steps)
    invariant is_complete(counts, ground, gait, steps)
    invariant every place: Point { frontier.has(place) == (counts.at(place) == steps) }

    steps += 1
    frontier = advance(edit counts, ground, gait, frontier, steps)
  }

  Walks { ground, sources, gait, max_steps, counts }
}

// Gives this count to each new place that's a step from the frontier, and returns those places.
fn advance(
  edit counts: Counts,
  ground: Ground,
  gait: Gait,
  frontier: [Point],
  count: Int,
) -> List<Point> {
  proved require count > 0 and every place in frontier { ground.has(place) }
  claim is_advance(old counts, counts, ground, gait, frontier, count, result)
  claim every from in frontier { has_no_new_step(counts, ground, gait, from) }

  var visited = List<Point>()
  for at, place in frontier {
    // Every step from the earlier places has been followed.
    invariant every done in 0..at { has_no_new_step(counts, ground, gait, frontier[done]) }

    for turn, direction in Direction.all {
      invariant is_advance(old counts, counts, ground, gait, frontier, count, visited)
      invariant every tried in Direction.all[..turn] {
        if can_step(ground, gait, place, neighbour(place, tried)) {
          counts.at(neighbour(place, tried)) != unvisited
        }
      }

      next = neighbour(place, direction)
      if gait.takes(ground.step(place, direction)) and counts.get(next) == unvisited {
        counts.set(next, count)
        visited.push(next)
      }
    }
  }

  visited
}

spec fn is_advance(
  before: Counts,
  after: Counts,
  ground: Ground,
  gait: Gait,
  frontier: [Point],
  count: Int,
  visited: [Point],
) -> Bool {
  (every place: Point {
    after.at(place) == if visited.has(place) { count } else { before.at(place) }
  })
    and every place in visited {
      before.at(place) == unvisited and any from in frontier { can_step(ground, gait, from, place) }
    }
}

spec fn has_no_new_step(counts: Counts, ground: Ground, gait: Gait, from: Point) -> Bool {
  every to: Point {
    if can_step(ground, gait, from, to) { counts.at(to) != unvisited }
  }
}

pub spec fn Walks.leads_to(self, place: Point, steps: Int) -> Bool {
  can_walk(@ground, @sources, @gait, place, steps)
}

// It's negative for a place that isn't visited.
pub spec fn Walks.fewest(self, place: Point) -> Int { @counts.at(place) }

pub proof fn counts_are_fewest(walks: Walks, place: Point, steps: Int) {
  decreases steps
  require steps <= walks.max_steps
  claim walks.leads_to(place, steps) == (0 <= walks.counts.at(place) <= steps)

  if steps > 0 {
    prove every last: Point {
      walks.leads_to(last, steps - 1) == (0 <= walks.counts.at(last) <= steps - 1)
    } by {
      counts_are_fewest(walks, last, steps - 1)
    }
  }
}

pub fn Walks.steps_to(self, place: Point) -> Int? {
  proved require @ground.has(place)
  claim (result is none) == (@fewest(place) < 0)
  claim if result is some(fewest) { 0 <= fewest <= @max_steps and fewest == @fewest(place) }
  claim every steps: Int {
    if steps <= @max_steps {
      @leads_to(place, steps) == (result is some(fewest) and fewest <= steps)
    }
  } by {
    counts_are_fewest(self, place, steps)
  }

  count = @counts.get(place)
  if count == unvisited { none } else { count }
}

pub fn Walks.visits(self, place: Point) -> Bool {
  proved require @ground.has(place)

  @steps_to(place) is not none
}

// Every place that's visited.
pub fn Walks.places(self) -> List<Point> {
  claim every place: Point { result.has(place) == @leads_to(place, @max_steps) } by {
    counts_are_fewest(self, place, @max_steps)
  }

  claim every place in result { @ground.has(place) }

  @ground.places_where(@ground.bounds(), place => @counts.get(place) != unvisited)
}

// The places of a shortest walk from a source to the goal, with both of those.
pub fn Walks.way_to(self, goal: Point) -> List<Point> {
  proved require @ground.has(goal)
  claim is_way(@ground, @sources, @gait, result, goal)
  claim result.size - 1 == @fewest(goal)

  count = @steps_to(goal) else panic("the goal is visited")
  var way = List.filled(count + 1, goal)
  for steps in reverse 0..count {
    invariant way.size == count + 1 and way[count] == goal and @counts.at(way[steps]) == steps
    invariant every at in steps + 1..way.size { can_step(@ground, @gait, way[at - 1], way[at]) }

    place = way[steps + 1]
    back = Direction.all.first_where(direction => {
      @gait.takes(@ground.step(place, direction))
        and @counts.get(neighbour(place, direction)) == steps
    }) else panic("each place is visited from one that's a step nearer")

    way[steps] = neighbour(place, back)
    proof ground.steps_go_both_ways(@ground, place, way[steps])
  }

  way
}
