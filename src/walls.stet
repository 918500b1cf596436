// Prepares the fences for one target, so that few shadows have to be compared with its outline.
part of sight

// A length of fence. No corner of the target has a `turn` from it below `least` or above `most`.
data Wall { fence: Segment, least: Int, most: Int }

spec fn Wall.is_measured_for(self, outline: Polygon) -> Bool {
  every corner in outline.corners { @least <= @fence.side_of(corner.spot()) <= @most }
}

fn Wall.new(fence: Segment, outline: Polygon) -> Wall {
  claim result.fence == fence and result.is_measured_for(outline)

  var least = Int.max_value(), most = Int.min_value()
  for corner in outline.corners {
    side = turn(fence.from, fence.to, corner)
    least = min(least, side)
    most = max(most, side)
  }

  Wall { fence, least, most }
}

// A shadow that falls on the target's outline just where the fence's does. If all of the target is
// beyond the fence's line, only the direction matters, and it's a wedge.
fn Wall.shadow(self, viewer: Point) -> Shadow? {
  claim every goal: Spot {
    if @is_true_of(goal) {
      cuts(@fence, viewer, goal) == (result is some(shadow) and shadow.has(goal))
    }
  }

  claim if result is some(shadow) { shadow.falls_from(viewer) }

  prove every goal: Spot {
    if @fence.side_of(viewer.spot()) != 0 {
      cuts(@fence, viewer, goal) == is_beyond(@fence, viewer, goal)
    }
  } by {
    cut_is_beyond(@fence, viewer, goal)
  }

  side = turn(@fence.from, @fence.to, viewer)
  if (side > 0 and @least > 0) or (side < 0 and @most < 0) { return none }
  if side > 0 and @most <= 0 { return wedge(viewer, @fence.from, @fence.to) }
  if side < 0 and @least >= 0 { return wedge(viewer, @fence.to, @fence.from) }
  Shadow.of(@fence, viewer)
}

// All the ground between the viewer's lines through two posts, near or far. It has only two sides,
// so one is given twice.
fn wedge(viewer: Point, right: Point, left: Point) -> Shadow {
  claim result.falls_from(viewer)

  right_side = Segment { from: viewer, to: right }
  Shadow { sides: [Segment { from: left, to: viewer }, right_side, right_side] }
}

// If this is a wedge, and `next` is one that adjoins its right, the one wedge that both make.
fn Shadow.joined(self, next: Shadow, viewer: Point) -> Shadow? {
  claim if result is some(both) {
    both.falls_from(viewer)
      and every spot: Spot { both.has(spot) == (@has(spot) or next.has(spot)) }
  }

  (right, middle, left) = (next.sides[1].to, @sides[1].to, @sides[0].from)
  if next != wedge(viewer, right, middle) or self != wedge(viewer, middle, left) { return none }
  if turn(viewer, right, middle) <= 0 or turn(viewer, middle, left) <= 0 { return none }

  // A wedge has to be less than half a turn.
  if turn(viewer, right, left) <= 0 { return none }
  prove every spot: Spot {
    wedge(viewer, right, left).has(spot) == (@has(spot) or next.has(spot))
  } by {
    wedges_add_up(viewer, right, middle, left, spot)
  }

  wedge(viewer, right, left)
}

// Puts the fences in chains that go post to post, anticlockwise round the centre, with the nearest
// chain first. The order only affects speed.
fn in_chains(fences: [Segment], centre: Point) -> List<Segment> {
  claim is_permutation(result, fences)

  ranks = ranks_in_chains(fences.map(fence => anticlockwise(fence, centre)), centre)
  fences.sorted_by(fence => ranks[anticlockwise(fence, centre)])
}

fn anticlockwise(fence: Segment, centre: Point) -> Segment {
  if turn(fence.from, fence.to, centre) < 0 {
    Segment { from: fence.to, to: fence.from }
  } else {
    fence
  }
}

// Gives each fence the number of its chain, and a number that rises along that chain.
fn ranks_in_chains(fences: [Segment], centre: Point) -> Map<Segment, (Int, Int)> {
  nearest_first = fences.sorted_by(fence => fence.squared_distance(centre))

  // Where a fence forks, a chain takes the nearer way.
  var starting_at = Map<Point, Segment>(), ending_at = Map<Point, Segment>()
  for fence in reverse nearest_first {
    starting_at[fence.from] = fence
    ending_at[fence.to] = fence
  }

  var ranks = Map<Segment, (Int, Int)>()
  for chain, nearest in nearest_first {
    var ahead: Segment? = nearest, behind: Segment? = ending_at.get(nearest.from)
    while ahead is some(fence) and not ranks.has(fence) {
      ranks[fence] = (chain, ranks.size)
      ahead = starting_at.get(fence.to)
    }

    while behind is some(fence) and not ranks.has(fence) {
      ranks[fence] = (chain, -ranks.size)
      behind = ending_at.get(fence.from)
    }
  }

  ranks
}
