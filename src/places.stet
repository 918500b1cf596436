// What it means for a place to be in a shape. The claims are written in these terms, and none of
// this runs.
part of geometry

// The place (x / scale, y / scale). Unlike a Point, it may lie between the whole millimetres.
pub spec data Place { x: Int, y: Int, scale: Int } where scale > 0

pub spec fn Point.place(self) -> Place { Place { x: @x, y: @y, scale: 1 } }

pub spec fn Place.coincides_with(self, other: Place) -> Bool {
  @x * other.scale == other.x * @scale and @y * other.scale == other.y * @scale
}

// How much weight to give each of two places.
pub spec data Blend { first: Int, second: Int }
  where first >= 0 and second >= 0 and first + second > 0

// A weighted average. The blends give each place on the straight line from `first` to `second`,
// with both its ends, and no other.
pub spec fn between(first: Place, second: Place, blend: Blend) -> Place {
  Place {
    x: blend.first * first.x + blend.second * second.x,
    y: blend.first * first.y + blend.second * second.y,
    scale: blend.first * first.scale + blend.second * second.scale,
  }
}

pub spec fn Segment.at(self, blend: Blend) -> Place { between(@from.place(), @to.place(), blend) }

pub spec fn Segment.has(self, place: Place) -> Bool {
  any blend: Blend { @at(blend).coincides_with(place) }
}

// It's positive if the place is to the left of the segment's line, and zero if it's on that line.
pub spec fn Segment.side_of(self, place: Place) -> Int {
  (@to.x - @from.x) * (place.y - @from.y * place.scale)
    - (@to.y - @from.y) * (place.x - @from.x * place.scale)
}

// The square of the distance from the point to the place, times the square of the place's scale.
spec fn Place.gap_to(self, point: Point) -> Int {
  norm(@x - point.x * @scale, @y - point.y * @scale)
}

pub spec fn Place.is_nearer_than(self, distance: Int, point: Point) -> Bool {
  @gap_to(point) < distance * distance * @scale * @scale
}

// A circle has the places that are no more than its radius from its centre.
pub spec fn Circle.has(self, place: Place) -> Bool {
  place.gap_to(@centre) <= (@radius * place.scale) * (@radius * place.scale)
}

// A polygon has the places that are on its outline, and those that the outline winds round.
pub spec fn Polygon.has(self, place: Place) -> Bool {
  @outline_has(place) or @winding(place, @corners.size) != 0
}

pub spec fn Polygon.outline_has(self, place: Place) -> Bool {
  any corner in 0..@corners.size { @edge(corner).has(place) }
}

// How often the first `count` edges pass the place's right going up, less how often going down.
pub spec fn Polygon.winding(self, place: Place, count: Int) -> Int {
  if count <= 0 or count > @corners.size { return 0 }
  @winding(place, count - 1) + @edge(count - 1).passing(place)
}

spec fn Segment.passing(self, place: Place) -> Int {
  (start, end) = (@from.y * place.scale, @to.y * place.scale)
  if start <= place.y < end and @side_of(place) > 0 { return 1 }
  if end <= place.y < start and @side_of(place) < 0 { return -1 }
  0
}

pub spec fn Shape.has(self, place: Place) -> Bool {
  match self {
    :circle(circle) => circle.has(place)
    :polygon(polygon) => polygon.has(place)
  }
}

// Whether no place in the shape is nearer to the point than this.
pub spec fn Shape.is_at_least(self, distance: Int, point: Point) -> Bool {
  every place: Place {
    if @has(place) { not place.is_nearer_than(distance, point) }
  }
}

// Whether this is the distance from the point to the shape's nearest place, rounded down.
pub spec fn Shape.is_at(self, distance: Int, point: Point) -> Bool {
  distance >= 0 and @is_at_least(distance, point) and not @is_at_least(distance + 1, point)
}
