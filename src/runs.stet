// How a run meets a fence or a shape. A run is a segment along x or y, such as a row of steps.
part of geometry

pub type Run = Segment where it.from.x == it.to.x or it.from.y == it.to.y

// How much of a run is in something. It may be `partly` for a run that's all inside.
pub type Overlap = apart | partly | wholly

// Whether any part of one segment is nearer than this to any part of the other.
pub spec fn Segment.is_within(self, distance: Int, other: Segment) -> Bool {
  opaque

  any spot: Spot, blend: Blend { @has(spot) and spot.is_within(distance, other.at(blend)) }
}

spec fn Spot.is_within(self, distance: Int, other: Spot) -> Bool {
  scale = @scale * other.scale
  norm(@x * other.scale - other.x * @scale, @y * other.scale - other.y * @scale)
    < distance * distance * scale * scale
}

// Whether any part of the segment is in the shape.
pub spec fn Shape.touches(self, segment: Segment) -> Bool {
  opaque

  any spot: Spot { segment.has(spot) and @has(spot) }
}

pub fn Segment.comes_within(self, distance: Length, run: Run) -> Bool {
  claim result == run.is_within(distance, self)

  // Segments that don't meet are nearest at one of their four ends.
  proof nearest_is_at_an_end(run, self, distance)
  squared = distance * distance
  run.meets(self)
    or @squared_distance(run.from) < squared
    or @squared_distance(run.to) < squared
    or run.squared_distance(@from) < squared
    or run.squared_distance(@to) < squared
}

// Whether no part of the segment is nearer to the point than this.
pub spec fn Segment.is_at_least(self, distance: Int, point: Point) -> Bool {
  every spot: Spot {
    if @has(spot) { not spot.is_nearer_than(distance, point) }
  }
}

pub fn Segment.leaves_clearance(self, distance: Length, point: Point) -> Bool {
  claim result == @is_at_least(distance, point)

  proof gap_says_how_near(self, point, distance)
  @squared_distance(point) >= distance * distance
}

pub fn Shape.overlap(self, run: Run) -> Overlap {
  claim (result != :apart) == @touches(run)
  claim if result == :wholly {
    every point: Point {
      if run.has(point.spot()) { @has(point.spot()) }
    }
  }

  match self {
    :circle(circle) => {
      nearest = run.bounds().nearest_to(circle.centre)
      proof circle_touches_at_nearest(circle, run, nearest)
      if not @contains(nearest) { return :apart }
      proof circle_has_what_is_between(circle, run)
      if @contains(run.from) and @contains(run.to) { :wholly } else { :partly }
    }
    :polygon(polygon) => {
      for corner in 0..polygon.corners.size {
        if polygon.edge(corner).meets(run) { return :partly }
      }

      proof run_is_all_in_or_all_out(polygon, run)
      if polygon.contains(run.from) { :wholly } else { :apart }
    }
  }
}

pub fn Segment.bounds(self) -> Bounds {
  Bounds {
    low: Point { x: min(@from.x, @to.x), y: min(@from.y, @to.y) },
    high: Point { x: max(@from.x, @to.x), y: max(@from.y, @to.y) },
  }
}

fn Bounds.nearest_to(self, point: Point) -> Point {
  Point { x: point.x.clamp(@low.x, @high.x), y: point.y.clamp(@low.y, @high.y) }
}
