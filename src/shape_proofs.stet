// Lemmas about being on a segment, and in a polygon.
part of geometry

// Whether the place is on the segment's line, and within its extent each way.
spec fn Segment.spans(self, point: Point) -> Bool {
  min(@from.x, @to.x) <= point.x <= max(@from.x, @to.x)
    and min(@from.y, @to.y) <= point.y <= max(@from.y, @to.y)
    and @side_of(point.place()) == 0
}

proof fn spanned_point_is_on_segment(segment: Segment, point: Point) {
  require segment.spans(point)
  claim segment.has(point.place())

  (from, to) = (segment.from, segment.to)
  if from.x != to.x {
    prove segment.at(Blend { first: (to.x - point.x).abs(), second: (point.x - from.x).abs() })
      .coincides_with(point.place())
  } else if from.y != to.y {
    prove segment.at(Blend { first: (to.y - point.y).abs(), second: (point.y - from.y).abs() })
      .coincides_with(point.place())
  } else {
    prove segment.at(Blend { first: 1, second: 0 }).coincides_with(point.place())
  }
}

proof fn point_on_segment_is_spanned(segment: Segment, point: Point, blend: Blend) {
  require segment.at(blend).coincides_with(point.place())
  claim segment.spans(point)

  average_is_between(segment.from.x, segment.to.x, point.x, blend)
  average_is_between(segment.from.y, segment.to.y, point.y, blend)
  prove segment.side_of(point.place()) * (blend.first + blend.second) == 0
}

proof fn average_is_between(first: Int, second: Int, average: Int, blend: Blend) {
  require blend.first * first + blend.second * second == average * (blend.first + blend.second)
  claim min(first, second) <= average <= max(first, second)
}

pub proof fn side_is_averaged(line: Segment, first: Place, second: Place, blend: Blend) {
  claim line.side_of(between(first, second, blend))
    == blend.first * line.side_of(first) + blend.second * line.side_of(second)
}
