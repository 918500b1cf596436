// Whether a polygon's outline crosses or touches itself.
part of geometry

// A circle is never tangled.
pub spec fn Shape.is_tangled(self) -> Bool {
  self is :polygon(polygon) and is_tangled_loop(polygon.true_corners())
}

// The corners, without any that repeats the one before it, or a last one that repeats the first.
spec fn Polygon.true_corners(self) -> [Point] {
  kept = @corners.deduped()
  if kept[kept.size - 1] == kept[0] { kept[..kept.size - 1] } else { kept }
}

spec fn is_tangled_loop(corners: [Point]) -> Bool {
  corners.size < 3 or any later in 0..corners.size {
    any earlier in 0..later { edges_clash(corners, earlier, later) }
  }
}

// Neighbouring edges may share only their common corner, and other edges may share no spot.
spec fn edges_clash(corners: [Point], earlier: Int, later: Int) -> Bool {
  if not 0 <= earlier < later < corners.size { return false }
  first = Segment { from: corners[(earlier - 1).floor_mod(corners.size)], to: corners[earlier] }
  second = Segment { from: corners[later - 1], to: corners[later] }
  if later == earlier + 1 { return meet_apart_from(first, second, first.to) }
  if earlier == 0 and later == corners.size - 1 { return meet_apart_from(second, first, second.to) }
  meet(first, second)
}

spec fn meet_apart_from(first: Segment, second: Segment, corner: Point) -> Bool {
  any spot: Spot {
    first.has(spot) and second.has(spot) and not spot.coincides_with(corner.spot())
  }
}

pub type Tangle = too_few_corners | edges_meet(Segment, Segment)

pub Tangle is Shown {
  fn text(self) -> Text {
    match self {
      :too_few_corners => "its outline needs at least three corners, not counting repeats"
      :edges_meet(first, second) =>
        "its outline crosses or touches itself: {first.as_edge()} meets {second.as_edge()}"
    }
  }
}

fn Segment.as_edge(self) -> Text { "the edge from ({@from.x}, {@from.y}) to ({@to.x}, {@to.y})" }

// What's wrong with the shape's outline, if anything.
pub fn Shape.tangle(self) -> Tangle? {
  claim (result is not none) == @is_tangled()

  :polygon(polygon) = self else return none
  var corners = copy polygon.corners
  corners.dedup()
  if corners[corners.size - 1] == corners[0] { corners.truncate(corners.size - 1) }
  if corners.size < 3 { return :too_few_corners }
  Polygon { corners }.first_clash()
}

// Takes the edges from left to right, and compares each with those that start before it ends.
fn Polygon.first_clash(self) -> Tangle? {
  proved require @has_no_repeats()
  claim (result is not none) == is_tangled_loop(@corners)

  order = List.filled_by(@corners.size, corner => corner).sorted_by(corner => @edge(corner).left())
  for at, one in order {
    invariant every i in 0..at {
      every j in i + 1..order.size { not clash_either_way(@corners, order[i], order[j]) }
    }

    right = @edge(one).right()
    for next in at + 1..order.size {
      invariant every j in at + 1..next { not clash_either_way(@corners, one, order[j]) }

      other = order[next]
      if @edge(other).left() > right {
        prove every j in next..order.size { not clash_either_way(@corners, one, order[j]) } by {
          edges_far_apart_do_not_clash(self, one, order[j])
        }

        break
      }

      (earlier, later) = (min(one, other), max(one, other))
      if @has_clash(earlier, later) { return :edges_meet(@edge(earlier), @edge(later)) }
    }
  }

  none
}

fn Polygon.has_clash(self, earlier: Int, later: Int) -> Bool {
  require 0 <= earlier <= later < @corners.size
  proved require @has_no_repeats()
  claim result == edges_clash(@corners, earlier, later)

  if earlier == later { return false }
  (first, second) = (@edge(earlier), @edge(later))
  if later == earlier + 1 { return second.doubles_back_on(first) }
  if earlier == 0 and later == @corners.size - 1 { return first.doubles_back_on(second) }
  first.meets(second)
}

fn Segment.doubles_back_on(self, last: Segment) -> Bool {
  proved require last.to == @from and last.from != last.to and @from != @to
  claim result == meet_apart_from(last, self, last.to)

  proof neighbours_overlap_at_an_end(last, self)
  @contains(last.from) or last.contains(@to)
}
