// Upright rectangles, and the least one that holds a segment or a shape.
part of geometry

// It includes its edges.
pub data Bounds { low: Point, high: Point }

pub fn Bounds.of(points: [Point]) -> Bounds {
  require points.size > 0
  claim every point in points { result.contains(point) }

  var low = points[0], high = points[0]
  for point in points {
    low = Point { x: min(low.x, point.x), y: min(low.y, point.y) }
    high = Point { x: max(high.x, point.x), y: max(high.y, point.y) }
  }

  Bounds { low, high }
}

pub fn Segment.bounds(self) -> Bounds {
  Bounds {
    low: Point { x: min(@from.x, @to.x), y: min(@from.y, @to.y) },
    high: Point { x: max(@from.x, @to.x), y: max(@from.y, @to.y) },
  }
}

pub fn Polygon.bounds(self) -> Bounds {
  claim every corner in @corners { result.contains(corner) }

  Bounds.of(@corners)
}

pub fn Shape.bounds(self) -> Bounds {
  claim every point: Point {
    if @has(point.spot()) { result.contains(point) }
  }

  match self {
    :circle(circle) => {
      proof circle_stays_in_bounds(circle)
      Circle { centre, radius } = circle
      Bounds {
        low: Point { x: centre.x - radius, y: centre.y - radius },
        high: Point { x: centre.x + radius, y: centre.y + radius },
      }
    }
    :polygon(polygon) => {
      bounds = polygon.bounds()
      proof polygon_stays_in_bounds(polygon, bounds)
      bounds
    }
  }
}

// Whether every part of the shape is in the bounds, or on their edge.
pub fn Shape.fits_in(self, bounds: Bounds) -> Bool {
  claim result == @keeps_to(bounds)

  match self {
    :circle(circle) => {
      proof circle_keeps_to_its_square(circle, bounds)
      square = @bounds()
      bounds.contains(square.low) and bounds.contains(square.high)
    }
    :polygon(polygon) => {
      proof polygon_keeps_to_its_corners(polygon, bounds)
      polygon.corners.all(corner => bounds.contains(corner))
    }
  }
}

pub fn Bounds.contains(self, point: Point) -> Bool {
  @low.x <= point.x <= @high.x and @low.y <= point.y <= @high.y
}

fn Bounds.nearest_to(self, point: Point) -> Point {
  Point { x: point.x.clamp(@low.x, @high.x), y: point.y.clamp(@low.y, @high.y) }
}

pub fn Bounds.centre(self) -> Point {
  Point { x: (@low.x + @high.x) / 2, y: (@low.y + @high.y) / 2 }
}

// Nothing in the bounds is farther than this from their centre.
pub fn Bounds.radius(self) -> Int {
  claim result > 0
  claim every point: Point {
    if @contains(point) { point.spot().gap_to(@centre()) <= result * result }
  }

  centre = @centre()
  across = max(centre.x - @low.x, @high.x - centre.x)
  up = max(centre.y - @low.y, @high.y - centre.y)
  prove every point: Point {
    if @contains(point) { point.spot().gap_to(centre) <= across * across + up * up }
  } by {
    square_grows(point.x - centre.x, across)
    square_grows(point.y - centre.y, up)
  }

  (across * across + up * up).isqrt() + 1
}

pub spec fn Bounds.is_outlined_by(self, polygon: Polygon) -> Bool {
  @low.x <= @high.x
    and @low.y <= @high.y
    and polygon.corners.size == 4
    and polygon.corners[0] == @low
    and polygon.corners[1] == Point { x: @high.x, y: @low.y }
    and polygon.corners[2] == @high
    and polygon.corners[3] == Point { x: @low.x, y: @high.y }
}

pub fn Bounds.outline(self) -> Polygon {
  Polygon {
    corners: [@low, Point { x: @high.x, y: @low.y }, @high, Point { x: @low.x, y: @high.y }],
  }
}
