// Lemmas about where two edges of an outline can meet.
part of geometry

spec fn Polygon.has_no_repeats(self) -> Bool {
  @corners[0] != @corners[@corners.size - 1]
    and every at in 1..@corners.size { @corners[at] != @corners[at - 1] }
}

spec fn clash_either_way(corners: [Point], one: Int, other: Int) -> Bool {
  edges_clash(corners, one, other) or edges_clash(corners, other, one)
}

proof fn edges_far_apart_do_not_clash(polygon: Polygon, one: Int, other: Int) {
  require 0 <= one < polygon.corners.size and 0 <= other < polygon.corners.size
  require polygon.edge(one).right() < polygon.edge(other).left()
  claim not clash_either_way(polygon.corners, one, other)

  prove every spot: Spot {
    not (polygon.edge(one).has(spot) and polygon.edge(other).has(spot))
  } by {
    spot_on_segment_is_spanned(polygon.edge(one), spot)
    spot_on_segment_is_spanned(polygon.edge(other), spot)
  }
}

proof fn neighbours_overlap_at_an_end(first: Segment, second: Segment) {
  require first.to == second.from and first.from != first.to and second.from != second.to
  claim meet_apart_from(first, second, first.to)
    == (second.has(first.from.spot()) or first.has(second.to.spot()))

  ends_are_on_segment(first)
  prove every spot: Spot {
    if first.has(spot) and second.has(spot) and not spot.coincides_with(first.to.spot()) {
      second.has(first.from.spot()) or first.has(second.to.spot())
    }
  } by {
    overlap_runs_to_an_end(first, second, spot)
  }
}

proof fn overlap_runs_to_an_end(first: Segment, second: Segment, spot: Spot) {
  require first.to == second.from and first.has(spot) and second.has(spot)
  require not spot.coincides_with(first.to.spot())
  claim second.has(first.from.spot()) or first.has(second.to.spot())

  spot_on_segment_is_spanned(first, spot)
  spot_on_segment_is_spanned(second, spot)
  line_is_crossed_touched_or_followed(first, second, spot)

  // Both leave the corner along one line, so the shorter one ends on the longer.
  prove first.side_of(second.to.spot()) == 0 and second.side_of(first.from.spot()) == 0
  one_extent_settles_both(first, second.to)
  one_extent_settles_both(second, first.from)

  // Either may be the shorter.
  if first.spans(second.to) { spanned_point_is_on_segment(first, second.to) }
  if second.spans(first.from) { spanned_point_is_on_segment(second, first.from) }
}
