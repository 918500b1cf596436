// What it means for a spot to be in a shape, on a segment or in some bounds, and for those to meet
// or lie near each other. The claims are written in these terms, and none of this runs.
part of geometry

// The spot (x / scale, y / scale), as exact fractions. Unlike a Point, it may lie between the whole
// millimetres.
pub spec data Spot { x: Int, y: Int, scale: Int } where scale > 0

pub spec fn Point.spot(self) -> Spot { Spot { x: @x, y: @y, scale: 1 } }

pub spec fn Spot.coincides_with(self, other: Spot) -> Bool {
  @x * other.scale == other.x * @scale and @y * other.scale == other.y * @scale
}

// How much weight to give each of two spots.
pub spec data Blend { first: Int, second: Int }
  where first >= 0 and second >= 0 and first + second > 0

// A weighted average. The blends give each spot on the straight line from `first` to `second`,
// with both its ends, and no other.
pub spec fn between(first: Spot, second: Spot, blend: Blend) -> Spot {
  Spot {
    x: blend.first * first.x + blend.second * second.x,
    y: blend.first * first.y + blend.second * second.y,
    scale: blend.first * first.scale + blend.second * second.scale,
  }
}

pub spec fn Segment.at(self, blend: Blend) -> Spot { between(@from.spot(), @to.spot(), blend) }

pub spec fn Segment.has(self, spot: Spot) -> Bool {
  any blend: Blend { @at(blend).coincides_with(spot) }
}

// Whether the segments share a spot.
spec fn meet(first: Segment, second: Segment) -> Bool {
  any spot: Spot { first.has(spot) and second.has(spot) }
}

// It's positive if the spot is to the left of the segment's line, and zero if it's on that line.
pub spec fn Segment.side_of(self, spot: Spot) -> Int {
  (@to.x - @from.x) * (spot.y - @from.y * spot.scale)
    - (@to.y - @from.y) * (spot.x - @from.x * spot.scale)
}

// The square of the distance from the point to the spot, times the square of the spot's scale.
spec fn Spot.gap_to(self, point: Point) -> Int {
  norm(@x - point.x * @scale, @y - point.y * @scale)
}

pub spec fn Spot.is_nearer_than(self, distance: Int, point: Point) -> Bool {
  @gap_to(point) < distance * distance * @scale * @scale
}

// Whether no part of the segment is nearer to the point than this.
pub spec fn Segment.is_at_least(self, distance: Int, point: Point) -> Bool {
  every spot: Spot {
    if @has(spot) { not spot.is_nearer_than(distance, point) }
  }
}

// Whether any part of one segment is nearer than this to any part of the other.
pub spec fn Segment.is_within(self, distance: Int, other: Segment) -> Bool {
  opaque

  any spot: Spot, blend: Blend { @has(spot) and spot.is_within(distance, other.at(blend)) }
}

spec fn Spot.is_within(self, distance: Int, other: Spot) -> Bool {
  scale = @scale * other.scale
  norm(@x * other.scale - other.x * @scale, @y * other.scale - other.y * @scale)
    < distance * distance * scale * scale
}

pub spec fn Bounds.has(self, spot: Spot) -> Bool {
  @low.x * spot.scale <= spot.x <= @high.x * spot.scale
    and @low.y * spot.scale <= spot.y <= @high.y * spot.scale
}

// A circle has the spots that are no more than its radius from its centre.
pub spec fn Circle.has(self, spot: Spot) -> Bool {
  spot.gap_to(@centre) <= (@radius * spot.scale) * (@radius * spot.scale)
}

// A polygon has the spots that are on its outline, and those that the outline winds round.
pub spec fn Polygon.has(self, spot: Spot) -> Bool {
  @outline_has(spot) or @winding(spot, @corners.size) != 0
}

pub spec fn Polygon.outline_has(self, spot: Spot) -> Bool {
  any corner in 0..@corners.size { @edge(corner).has(spot) }
}

// How often the first `count` edges pass the spot's right going up, less how often going down.
pub spec fn Polygon.winding(self, spot: Spot, count: Int) -> Int {
  if count <= 0 or count > @corners.size { return 0 }
  @winding(spot, count - 1) + @edge(count - 1).passing(spot)
}

spec fn Segment.passing(self, spot: Spot) -> Int {
  (start, end) = (@from.y * spot.scale, @to.y * spot.scale)
  if start <= spot.y < end and @side_of(spot) > 0 { return 1 }
  if end <= spot.y < start and @side_of(spot) < 0 { return -1 }
  0
}

pub spec fn Shape.has(self, spot: Spot) -> Bool {
  match self {
    :circle(circle) => circle.has(spot)
    :polygon(polygon) => polygon.has(spot)
  }
}

// Whether any part of the segment is in the shape.
pub spec fn Shape.touches(self, segment: Segment) -> Bool {
  opaque

  any spot: Spot { segment.has(spot) and @has(spot) }
}

// Whether every part of the shape is in the bounds.
pub spec fn Shape.keeps_to(self, bounds: Bounds) -> Bool {
  every spot: Spot {
    if @has(spot) { bounds.has(spot) }
  }
}

// Whether no spot in the shape is nearer to the point than this.
pub spec fn Shape.is_at_least(self, distance: Int, point: Point) -> Bool {
  every spot: Spot {
    if @has(spot) { not spot.is_nearer_than(distance, point) }
  }
}

// Whether this is the distance from the point to the shape's nearest spot, rounded down.
pub spec fn Shape.is_at(self, distance: Int, point: Point) -> Bool {
  distance >= 0 and @is_at_least(distance, point) and not @is_at_least(distance + 1, point)
}
