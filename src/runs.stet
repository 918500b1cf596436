// How a run meets a fence or a shape. A run is a segment along x or y, such as a row of steps.
part of geometry

pub type Run = Segment where it.from.x == it.to.x or it.from.y == it.to.y

// How much of a run is in something. It may be `partly` for a run that's all inside.
pub type Overlap = apart | partly | wholly

// Whether any part of one segment is nearer than this to any part of the other.
pub fn Segment.comes_within(self, distance: Length, other: Segment) -> Bool {
  // Segments that don't meet are nearest at one of their four ends.
  squared = distance * distance
  @meets(other)
    or @squared_distance(other.from) < squared
    or @squared_distance(other.to) < squared
    or other.squared_distance(@from) < squared
    or other.squared_distance(@to) < squared
}

pub fn Shape.overlap(self, run: Run) -> Overlap {
  match self {
    :circle(circle) => {
      if not @contains(run.bounds().nearest_to(circle.centre)) { return :apart }
      if @contains(run.from) and @contains(run.to) { :wholly } else { :partly }
    }
    :polygon(polygon) => {
      for corner in 0..polygon.corners.size {
        if polygon.edge(corner).meets(run) { return :partly }
      }

      if polygon.contains(run.from) { :wholly } else { :apart }
    }
  }
}

fn Segment.bounds(self) -> Bounds {
  Bounds {
    low: Point { x: min(@from.x, @to.x), y: min(@from.y, @to.y) },
    high: Point { x: max(@from.x, @to.x), y: max(@from.y, @to.y) },
  }
}

fn Bounds.nearest_to(self, point: Point) -> Point {
  Point { x: point.x.clamp(@low.x, @high.x), y: point.y.clamp(@low.y, @high.y) }
}
