// Finds where steps lead from some places, and how few it takes.
import ./geometry { Point }
import ./ground { Direction, Ground, Step, neighbour, place_at, step_length }

pub table Gait | takes_seen_steps: Bool {
  any_steps    | true
  unseen_steps | false
}

fn Gait.takes(self, step: Step) -> Bool {
  match step {
    :impossible => false
    :seen => @takes_seen_steps
    :unseen => true
  }
}

const not_reached = -1

// `counts` has the fewest steps to each place, by column and then by row.
pub type Walks { ground: read Ground, gait: Gait, counts: List<List<i32>> }

// With `max_steps`, it leaves out the places that are farther than that.
pub fn Walks.new(ground: Ground, sources: [Point], gait: Gait, max_steps: Int? = none) -> Walks {
  var counts = List.filled(ground.columns, List.filled(ground.rows, i32(not_reached)))
  for source in sources { counts[source.x / step_length][source.y / step_length] = 0 }

  var frontier = copy sources, steps = 0
  while not frontier.is_empty() and steps != max_steps {
    steps += 1
    var next_frontier = List<Point>()
    for place in frontier {
      for direction in Direction.all {
        if not gait.takes(ground.step(place, direction)) { continue }
        next = neighbour(place, direction)
        edit count = counts[next.x / step_length][next.y / step_length]
        if count == not_reached {
          count = i32(steps)
          next_frontier.push(next)
        }
      }
    }

    frontier = next_frontier
  }

  Walks { ground, gait, counts }
}

pub fn Walks.steps_to(self, place: Point) -> Int? {
  count = @counts[place.x / step_length][place.y / step_length]
  if count == not_reached { none } else { Int(count) }
}

pub fn Walks.reaches(self, place: Point) -> Bool { @steps_to(place) is not none }

// Every place that's reached.
pub fn Walks.places(self) -> List<Point> {
  var places = List<Point>()
  for column in 0..@ground.columns {
    for row in 0..@ground.rows {
      if @reaches(place_at(column, row)) { places.push(place_at(column, row)) }
    }
  }

  places
}

// The places of a shortest walk from a source to the goal, with both of those.
pub fn Walks.way_to(self, goal: Point) -> List<Point> {
  count = @steps_to(goal) else panic("the goal is reached")
  var way: List<Point> = [goal], place = goal
  for steps in reverse 0..count {
    back = Direction.all.first_where(direction => {
      @gait.takes(@ground.step(place, direction))
        and @steps_to(neighbour(place, direction)) == steps
    }) else panic("each place is reached from one that's a step nearer")

    place = neighbour(place, back)
    way.push(place)
  }

  way.reversed()
}
