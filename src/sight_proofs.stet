// Lemmas about shadows, and about the order of spots along an edge.
part of sight

spec fn Shadow.has(self, spot: Spot) -> Bool {
  @sides[0].side_of(spot) >= 0 and @sides[1].side_of(spot) >= 0 and @sides[2].side_of(spot) >= 0
}

spec fn is_shaded(shadows: [Shadow], spot: Spot) -> Bool {
  any shadow in shadows { shadow.has(spot) }
}

spec fn shade_outline(shadows: [Shadow], polygon: Polygon) -> Bool {
  every corner in 0..polygon.corners.size {
    every blend: Blend { is_shaded(shadows, polygon.edge(corner).at(blend)) }
  }
}

// Whether the first blend's spot comes before the second's, along an edge.
spec fn precedes(first: Blend, second: Blend) -> Bool {
  opaque

  first.second * second.first < second.second * first.first
}

spec fn Fraction.blend(self) -> Blend { Blend { first: @whole - @part, second: @part } }

spec fn Span.has(self, blend: Blend) -> Bool {
  not precedes(blend, @start.blend()) and not precedes(@end.blend(), blend)
}

spec fn is_spanned(spans: [Span], blend: Blend) -> Bool {
  any span in spans { span.has(blend) }
}

proof fn order_is_one_way(a: Blend, b: Blend) {
  about precedes(a, b)
  claim not (precedes(a, b) and precedes(b, a))
}

proof fn order_is_total(a: Blend, b: Blend, c: Blend) {
  about precedes(a, b), precedes(a, c)
  claim if precedes(a, c) { precedes(a, b) or precedes(b, c) }
}

proof fn edge_has_ends(a: Blend, b: Blend) {
  about precedes(a, b)
  claim if a.first == 0 or b.second == 0 { not precedes(a, b) }
  claim if a.second == 0 and b.first == 0 { precedes(a, b) }
}

spec fn midway(a: Blend, b: Blend) -> Blend {
  claim if precedes(a, b) { precedes(a, result) and precedes(result, b) }

  Blend { first: a.first + b.first, second: a.second + b.second }
}

// Where along an edge a side's line is crossed, given which side of it each end is on.
proof fn side_changes_once(side: Segment, edge: Segment) {
  claim every blend: Blend {
    (side.side_of(edge.at(blend)) < 0)
      == is_right_of_crossing(side.side_of(edge.from.spot()), side.side_of(edge.to.spot()), blend)
  } by {
    geometry.side_is_averaged(side, edge.from.spot(), edge.to.spot(), blend)
  }
}

spec fn is_right_of_crossing(first: Int, last: Int, blend: Blend) -> Bool {
  if first < 0 and last < 0 { return true }
  if first < 0 {
    return precedes(blend, Blend { first: last, second: -first })
  }

  last < 0 and precedes(Blend { first: -last, second: first }, blend)
}
