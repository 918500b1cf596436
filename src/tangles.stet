// Whether a polygon's outline crosses or touches itself.
part of geometry

// A circle is never tangled.
pub spec fn Shape.is_tangled(self) -> Bool {
  self is :polygon(polygon) and is_tangled_loop(polygon.true_corners())
}

// The corners, without any that repeats the one before it, or a last one that repeats the first.
spec fn Polygon.true_corners(self) -> [Point] {
  kept = @corners.deduped()
  if kept[kept.size - 1] == kept[0] { kept[..kept.size - 1] } else { kept }
}

spec fn is_tangled_loop(corners: [Point]) -> Bool {
  corners.size < 3 or any later in 0..corners.size {
    any earlier in 0..later { edges_clash(corners, earlier, later) }
  }
}

// Neighbouring edges may share only their common corner, and other edges may share no place.
spec fn edges_clash(corners: [Point], earlier: Int, later: Int) -> Bool {
  if not 0 <= earlier < later < corners.size { return false }
  first = Segment { from: corners[(earlier - 1).floor_mod(corners.size)], to: corners[earlier] }
  second = Segment { from: corners[later - 1], to: corners[later] }
  if later == earlier + 1 { return meet_apart_from(first, second, first.to) }
  if earlier == 0 and later == corners.size - 1 { return meet_apart_from(second, first, second.to) }
  meet(first, second)
}

spec fn meet(first: Segment, second: Segment) -> Bool {
  any place: Place { first.has(place) and second.has(place) }
}

spec fn meet_apart_from(first: Segment, second: Segment, corner: Point) -> Bool {
  any place: Place {
    first.has(place) and second.has(place) and not place.coincides_with(corner.place())
  }
}
