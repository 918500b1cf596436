// How a run meets a fence or a shape. A run is a segment along x or y, such as a row of steps.
part of geometry

pub type Run = Segment where it.from.x == it.to.x or it.from.y == it.to.y

// How much of a run is in something. It may be `partly` for a run that's all inside.
pub type Overlap = apart | partly | wholly

pub fn Segment.comes_within(self, distance: Length, run: Run) -> Bool {
  claim result == run.is_within(distance, self)

  // Segments that don't meet are nearest at one of their four ends.
  proof nearest_is_at_an_end(run, self, distance)
  squared = distance * distance
  run.meets(self)
    or @squared_distance(run.from) < squared
    or @squared_distance(run.to) < squared
    or run.squared_distance(@from) < squared
    or run.squared_distance(@to) < squared
}

pub fn Shape.overlap(self, run: Run) -> Overlap {
  claim (result != :apart) == @touches(run)
  claim if result == :wholly {
    every point: Point {
      if run.has(point.spot()) { @has(point.spot()) }
    }
  }

  match self {
    :circle(circle) => {
      nearest = run.bounds().nearest_to(circle.centre)
      proof circle_touches_at_nearest(circle, run, nearest)
      if not @contains(nearest) { return :apart }
      proof circle_has_what_is_between(circle, run)
      if @contains(run.from) and @contains(run.to) { :wholly } else { :partly }
    }
    :polygon(polygon) => {
      for corner in 0..polygon.corners.size {
        if polygon.edge(corner).meets(run) { return :partly }
      }

      proof run_is_all_in_or_all_out(polygon, run)
      if polygon.contains(run.from) { :wholly } else { :apart }
    }
  }
}
