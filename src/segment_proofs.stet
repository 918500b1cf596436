// Proves that two segments meet just when they cross, or one has an end on the other.
part of geometry

spec fn are_opposite(first: Int, second: Int) -> Bool {
  (first < 0 and second > 0) or (first > 0 and second < 0)
}

proof fn spot_on_segment_is_spanned(segment: Segment, spot: Spot) {
  claim if segment.has(spot) { segment.bounds().has(spot) and segment.side_of(spot) == 0 }

  prove every blend: Blend {
    if segment.at(blend).coincides_with(spot) {
      segment.bounds().has(spot) and segment.side_of(spot) == 0
    }
  } by {
    segment_stays_in_bounds(segment.bounds(), segment, blend)
    same_spot_is_in_bounds(segment.bounds(), segment.at(blend), spot)
    prove segment.side_of(segment.at(blend)) == 0
    prove segment.side_of(spot) * segment.at(blend).scale
      == segment.side_of(segment.at(blend)) * spot.scale
  }
}

spec fn cross_or_touch(first: Segment, second: Segment) -> Bool {
  (are_opposite(first.side_of(second.from.spot()), first.side_of(second.to.spot()))
      and are_opposite(second.side_of(first.from.spot()), second.side_of(first.to.spot())))
    or first.has(second.from.spot())
    or first.has(second.to.spot())
    or second.has(first.from.spot())
    or second.has(first.to.spot())
}

proof fn segments_cross_or_touch(first: Segment, second: Segment) {
  claim meet(first, second) == cross_or_touch(first, second)

  ends_are_on_segment(first)
  ends_are_on_segment(second)
  prove every spot: Spot {
    if first.has(spot) and second.has(spot) { cross_or_touch(first, second) }
  } by {
    shared_spot_is_crossing_or_touch(first, second, spot)
  }

  if first.crosses(second.from, second.to.spot()) {
    crossing_is_on_edge(first, second.from, second.to.spot())
    prove every blend: Blend {
      second.has(between(second.from.spot(), second.to.spot(), blend))
    }
  }
}

proof fn ends_are_on_segment(segment: Segment) {
  claim segment.has(segment.from.spot()) and segment.has(segment.to.spot())

  // The same reason holds for each end.
  spanned_point_is_on_segment(segment, segment.from)
  spanned_point_is_on_segment(segment, segment.to)
}

proof fn shared_spot_is_crossing_or_touch(first: Segment, second: Segment, spot: Spot) {
  require first.has(spot) and second.has(spot)
  claim cross_or_touch(first, second)

  spot_on_segment_is_spanned(first, spot)
  spot_on_segment_is_spanned(second, spot)
  line_is_crossed_touched_or_followed(first, second, spot)
  line_is_crossed_touched_or_followed(second, first, spot)
  (a, b) = (first.side_of(second.from.spot()), first.side_of(second.to.spot()))
  (c, d) = (second.side_of(first.from.spot()), second.side_of(first.to.spot()))
  prove a - b == d - c
  if a == 0 and b == 0 and c == 0 and d == 0 { overlap_has_an_end(first, second, spot) }

  // Any of the four ends may be the one that touches.
  if first.spans(second.from) { spanned_point_is_on_segment(first, second.from) }
  if first.spans(second.to) { spanned_point_is_on_segment(first, second.to) }
  if second.spans(first.from) { spanned_point_is_on_segment(second, first.from) }
  if second.spans(first.to) { spanned_point_is_on_segment(second, first.to) }
}

// A segment that comes to a line has an end on each side of it, ends at that spot, or runs along
// it.
proof fn line_is_crossed_touched_or_followed(line: Segment, segment: Segment, spot: Spot) {
  require segment.has(spot) and line.side_of(spot) == 0
  claim are_opposite(line.side_of(segment.from.spot()), line.side_of(segment.to.spot()))
    or (line.side_of(segment.from.spot()) == 0 and line.side_of(segment.to.spot()) == 0)
    or (line.side_of(segment.from.spot()) == 0 and spot.coincides_with(segment.from.spot()))
    or (line.side_of(segment.to.spot()) == 0 and spot.coincides_with(segment.to.spot()))

  (a, b) = (line.side_of(segment.from.spot()), line.side_of(segment.to.spot()))
  prove every blend: Blend {
    if segment.at(blend).coincides_with(spot) {
      are_opposite(a, b)
        or (a == 0 and b == 0)
        or (a == 0 and spot.coincides_with(segment.from.spot()))
        or (b == 0 and spot.coincides_with(segment.to.spot()))
    }
  } by {
    side_is_averaged(line, segment.from.spot(), segment.to.spot(), blend)
    prove line.side_of(spot) * segment.at(blend).scale
      == line.side_of(segment.at(blend)) * spot.scale
    weights_cancel(a, b, blend)
    lone_weight_is_an_end(segment, spot, blend)
  }
}

proof fn weights_cancel(a: Int, b: Int, blend: Blend) {
  require blend.first * a + blend.second * b == 0
  claim are_opposite(a, b)
    or (a == 0 and b == 0)
    or (a == 0 and blend.second == 0)
    or (b == 0 and blend.first == 0)
}

proof fn lone_weight_is_an_end(segment: Segment, spot: Spot, blend: Blend) {
  require segment.at(blend).coincides_with(spot)
  claim if blend.second == 0 { spot.coincides_with(segment.from.spot()) }
  claim if blend.first == 0 { spot.coincides_with(segment.to.spot()) }
}

// Of two segments that overlap on one line, one has an end of the other.
proof fn overlap_has_an_end(first: Segment, second: Segment, spot: Spot) {
  require first.bounds().has(spot) and second.bounds().has(spot)
  require first.side_of(second.from.spot()) == 0 and first.side_of(second.to.spot()) == 0
  require second.side_of(first.from.spot()) == 0 and second.side_of(first.to.spot()) == 0
  claim first.spans(second.from)
    or first.spans(second.to)
    or second.spans(first.from)
    or second.spans(first.to)

  prove first.bounds().low.x <= second.bounds().high.x
    and second.bounds().low.x <= first.bounds().high.x
  prove first.bounds().low.y <= second.bounds().high.y
    and second.bounds().low.y <= first.bounds().high.y

  // The same reason holds for each end.
  one_extent_settles_both(first, second.from)
  one_extent_settles_both(first, second.to)
  one_extent_settles_both(second, first.from)
  one_extent_settles_both(second, first.to)
}

// A point on a segment's line is within its extent one way just when it is the other way.
proof fn one_extent_settles_both(segment: Segment, point: Point) {
  require segment.side_of(point.spot()) == 0
  claim if segment.from.x != segment.to.x
      and segment.bounds().low.x <= point.x <= segment.bounds().high.x {
    segment.spans(point)
  }

  claim if segment.from.y != segment.to.y
      and segment.bounds().low.y <= point.y <= segment.bounds().high.y {
    segment.spans(point)
  }
}
