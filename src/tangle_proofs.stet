// Lemmas about where two edges of an outline can meet.
part of geometry

spec fn Polygon.has_no_repeats(self) -> Bool {
  @corners[0] != @corners[@corners.size - 1]
    and every at in 1..@corners.size { @corners[at] != @corners[at - 1] }
}

spec fn clash_either_way(corners: [Point], one: Int, other: Int) -> Bool {
  edges_clash(corners, one, other) or edges_clash(corners, other, one)
}

spec fn are_opposite(first: Int, second: Int) -> Bool {
  (first < 0 and second > 0) or (first > 0 and second < 0)
}

proof fn edges_far_apart_do_not_clash(polygon: Polygon, one: Int, other: Int) {
  require 0 <= one < polygon.corners.size and 0 <= other < polygon.corners.size
  require polygon.edge(one).right() < polygon.edge(other).left()
  claim not clash_either_way(polygon.corners, one, other)

  prove every place: Place {
    not (polygon.edge(one).has(place) and polygon.edge(other).has(place))
  } by {
    place_on_segment_is_spanned(polygon.edge(one), place)
    place_on_segment_is_spanned(polygon.edge(other), place)
  }
}

proof fn place_on_segment_is_spanned(segment: Segment, place: Place) {
  claim if segment.has(place) { segment.bounds().has(place) and segment.side_of(place) == 0 }

  prove every blend: Blend {
    if segment.at(blend).coincides_with(place) {
      segment.bounds().has(place) and segment.side_of(place) == 0
    }
  } by {
    segment_stays_in_bounds(segment.bounds(), segment, blend)
    same_place_is_in_bounds(segment.bounds(), segment.at(blend), place)
    prove segment.side_of(segment.at(blend)) == 0
    prove segment.side_of(place) * segment.at(blend).scale
      == segment.side_of(segment.at(blend)) * place.scale
  }
}

spec fn cross_or_touch(first: Segment, second: Segment) -> Bool {
  (are_opposite(first.side_of(second.from.place()), first.side_of(second.to.place()))
      and are_opposite(second.side_of(first.from.place()), second.side_of(first.to.place())))
    or first.has(second.from.place())
    or first.has(second.to.place())
    or second.has(first.from.place())
    or second.has(first.to.place())
}

proof fn segments_cross_or_touch(first: Segment, second: Segment) {
  claim meet(first, second) == cross_or_touch(first, second)

  ends_are_on_segment(first)
  ends_are_on_segment(second)
  prove every place: Place {
    if first.has(place) and second.has(place) { cross_or_touch(first, second) }
  } by {
    shared_place_is_crossing_or_touch(first, second, place)
  }

  if first.crosses(second.from, second.to.place()) {
    crossing_is_on_edge(first, second.from, second.to.place())
    prove every blend: Blend {
      second.has(between(second.from.place(), second.to.place(), blend))
    }
  }
}

proof fn ends_are_on_segment(segment: Segment) {
  claim segment.has(segment.from.place()) and segment.has(segment.to.place())

  // The same reason holds for each end.
  spanned_point_is_on_segment(segment, segment.from)
  spanned_point_is_on_segment(segment, segment.to)
}

proof fn shared_place_is_crossing_or_touch(first: Segment, second: Segment, place: Place) {
  require first.has(place) and second.has(place)
  claim cross_or_touch(first, second)

  place_on_segment_is_spanned(first, place)
  place_on_segment_is_spanned(second, place)
  line_is_crossed_touched_or_followed(first, second, place)
  line_is_crossed_touched_or_followed(second, first, place)
  (a, b) = (first.side_of(second.from.place()), first.side_of(second.to.place()))
  (c, d) = (second.side_of(first.from.place()), second.side_of(first.to.place()))
  prove a - b == d - c
  if a == 0 and b == 0 and c == 0 and d == 0 { overlap_has_an_end(first, second, place) }

  // Any of the four ends may be the one that touches.
  if first.spans(second.from) { spanned_point_is_on_segment(first, second.from) }
  if first.spans(second.to) { spanned_point_is_on_segment(first, second.to) }
  if second.spans(first.from) { spanned_point_is_on_segment(second, first.from) }
  if second.spans(first.to) { spanned_point_is_on_segment(second, first.to) }
}

// A segment that comes to a line has an end on each side of it, ends at that place, or runs along
// it.
proof fn line_is_crossed_touched_or_followed(line: Segment, segment: Segment, place: Place) {
  require segment.has(place) and line.side_of(place) == 0
  claim are_opposite(line.side_of(segment.from.place()), line.side_of(segment.to.place()))
    or (line.side_of(segment.from.place()) == 0 and line.side_of(segment.to.place()) == 0)
    or (line.side_of(segment.from.place()) == 0 and place.coincides_with(segment.from.place()))
    or (line.side_of(segment.to.place()) == 0 and place.coincides_with(segment.to.place()))

  (a, b) = (line.side_of(segment.from.place()), line.side_of(segment.to.place()))
  prove every blend: Blend {
    if segment.at(blend).coincides_with(place) {
      are_opposite(a, b)
        or (a == 0 and b == 0)
        or (a == 0 and place.coincides_with(segment.from.place()))
        or (b == 0 and place.coincides_with(segment.to.place()))
    }
  } by {
    side_is_averaged(line, segment.from.place(), segment.to.place(), blend)
    prove line.side_of(place) * segment.at(blend).scale
      == line.side_of(segment.at(blend)) * place.scale
    weights_cancel(a, b, blend)
    lone_weight_is_an_end(segment, place, blend)
  }
}

proof fn weights_cancel(a: Int, b: Int, blend: Blend) {
  require blend.first * a + blend.second * b == 0
  claim are_opposite(a, b)
    or (a == 0 and b == 0)
    or (a == 0 and blend.second == 0)
    or (b == 0 and blend.first == 0)
}

proof fn lone_weight_is_an_end(segment: Segment, place: Place, blend: Blend) {
  require segment.at(blend).coincides_with(place)
  claim if blend.second == 0 { place.coincides_with(segment.from.place()) }
  claim if blend.first == 0 { place.coincides_with(segment.to.place()) }
}

// Of two segments that overlap on one line, one has an end of the other.
proof fn overlap_has_an_end(first: Segment, second: Segment, place: Place) {
  require first.bounds().has(place) and second.bounds().has(place)
  require first.side_of(second.from.place()) == 0 and first.side_of(second.to.place()) == 0
  require second.side_of(first.from.place()) == 0 and second.side_of(first.to.place()) == 0
  claim first.spans(second.from)
    or first.spans(second.to)
    or second.spans(first.from)
    or second.spans(first.to)

  prove first.bounds().low.x <= second.bounds().high.x
    and second.bounds().low.x <= first.bounds().high.x
  prove first.bounds().low.y <= second.bounds().high.y
    and second.bounds().low.y <= first.bounds().high.y

  // The same reason holds for each end.
  one_extent_settles_both(first, second.from)
  one_extent_settles_both(first, second.to)
  one_extent_settles_both(second, first.from)
  one_extent_settles_both(second, first.to)
}

// A point on a segment's line is within its extent one way just when it is the other way.
proof fn one_extent_settles_both(segment: Segment, point: Point) {
  require segment.side_of(point.place()) == 0
  claim if segment.from.x != segment.to.x
      and segment.bounds().low.x <= point.x <= segment.bounds().high.x {
    segment.spans(point)
  }

  claim if segment.from.y != segment.to.y
      and segment.bounds().low.y <= point.y <= segment.bounds().high.y {
    segment.spans(point)
  }
}

proof fn neighbours_overlap_at_an_end(first: Segment, second: Segment) {
  require first.to == second.from and first.from != first.to and second.from != second.to
  claim meet_apart_from(first, second, first.to)
    == (second.has(first.from.place()) or first.has(second.to.place()))

  ends_are_on_segment(first)
  prove every place: Place {
    if first.has(place) and second.has(place) and not place.coincides_with(first.to.place()) {
      second.has(first.from.place()) or first.has(second.to.place())
    }
  } by {
    overlap_runs_to_an_end(first, second, place)
  }
}

proof fn overlap_runs_to_an_end(first: Segment, second: Segment, place: Place) {
  require first.to == second.from and first.has(place) and second.has(place)
  require not place.coincides_with(first.to.place())
  claim second.has(first.from.place()) or first.has(second.to.place())

  place_on_segment_is_spanned(first, place)
  place_on_segment_is_spanned(second, place)
  line_is_crossed_touched_or_followed(first, second, place)

  // Both leave the corner along one line, so the shorter one ends on the longer.
  prove first.side_of(second.to.place()) == 0 and second.side_of(first.from.place()) == 0
  one_extent_settles_both(first, second.to)
  one_extent_settles_both(second, first.from)
  if first.spans(second.to) { spanned_point_is_on_segment(first, second.to) }
  if second.spans(first.from) { spanned_point_is_on_segment(second, first.from) }
}
