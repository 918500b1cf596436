// Shapes on the floor, in whole millimetres. The arithmetic is exact, so a point on an edge never
// falls on the wrong side of it by rounding.
import math { tau }

part spots, segments, bounds, tangles, runs
part shape_proofs, segment_proofs, winding_proofs, distance_proofs, tangle_proofs, run_proofs

// A kilometre each way keeps the product of two areas well inside an i128.
pub const max_coordinate = 1_000_000

pub type Coordinate = Int where -max_coordinate <= it <= max_coordinate
pub type Length = Int where 1 <= it <= max_coordinate

pub data Point { x: Coordinate, y: Coordinate }
pub data Segment { from: Point, to: Point }

pub data Circle { centre: Point, radius: Length }
  where centre.x.abs() + radius <= max_coordinate and centre.y.abs() + radius <= max_coordinate

// The last corner is joined to the first.
pub data Polygon { corners: List<Point> } where corners.size >= 3

// A shape includes its outline.
pub type Shape = circle(Circle) | polygon(Polygon)

// The square of a vector's length.
spec fn norm(x: Int, y: Int) -> Int {
  claim result >= 0

  x * x + y * y
}

fn Point.squared_distance(self, other: Point) -> Int {
  claim result == norm(other.x - @x, other.y - @y)

  (@x - other.x) * (@x - other.x) + (@y - other.y) * (@y - other.y)
}

// The edge that ends at this corner.
pub fn Polygon.edge(self, corner: Int) -> Segment {
  require 0 <= corner < @corners.size
  claim result.to == @corners[corner]
  claim result.from == @corners[(corner - 1).floor_mod(@corners.size)]

  previous = if corner == 0 { @corners.size - 1 } else { corner - 1 }
  Segment { from: @corners[previous], to: @corners[corner] }
}

// Counts how often the outline winds round the point, so ground that it loops over twice is inside.
fn Polygon.contains(self, point: Point) -> Bool {
  claim result == @has(point.spot())

  var winding = 0
  for corner in 0..@corners.size {
    // The count follows the definition, edge by edge.
    invariant winding == @winding(point.spot(), corner)
    invariant every done in 0..corner { not @edge(done).has(point.spot()) }

    edge = @edge(corner)
    if edge.contains(point) { return true }
    side = turn(edge.from, edge.to, point)
    if edge.from.y <= point.y < edge.to.y and side > 0 { winding += 1 }
    if edge.to.y <= point.y < edge.from.y and side < 0 { winding -= 1 }
  }

  winding != 0
}

fn Polygon.distance_to_outline(self, point: Point) -> Int {
  claim every corner in 0..@corners.size { result * result <= squared_gap(@edge(corner), point) }
  claim result >= 0
  claim any corner in 0..@corners.size {
    squared_gap(@edge(corner), point) < (result + 1) * (result + 1)
  }

  var least = Int.max_value()
  for corner in 0..@corners.size {
    invariant every done in 0..corner { least <= squared_gap(@edge(done), point) }
    invariant if corner == 0 {
      least == Int.max_value()
    } else {
      any done in 0..corner { least == squared_gap(@edge(done), point) }
    }

    least = min(least, @edge(corner).squared_distance(point))
  }

  least.isqrt()
}

pub fn Shape.contains(self, point: Point) -> Bool {
  claim result == @has(point.spot())

  match self {
    :circle(circle) => point.squared_distance(circle.centre) <= circle.radius * circle.radius
    :polygon(polygon) => polygon.contains(point)
  }
}

// The distance to the shape's nearest point. It's rounded down, which can only lower a speed.
pub fn Shape.distance_from(self, point: Point) -> Int {
  claim @is_at(result, point)

  // A circle that grew by the result would at most touch the point.
  claim if self is :circle(circle) and result != 0 {
    result > 0
      and (circle.radius + result) * (circle.radius + result)
        <= point.squared_distance(circle.centre)
  }

  claim if self is :polygon(polygon) {
    every corner in 0..polygon.corners.size {
      result * result <= squared_gap(polygon.edge(corner), point)
    }
  }

  if @contains(point) { return 0 }

  match self {
    :circle(circle) => {
      distance = point.squared_distance(circle.centre).isqrt() - circle.radius
      proof circle_is_at(circle, point, distance)
      distance
    }
    :polygon(polygon) => {
      distance = polygon.distance_to_outline(point)
      proof polygon_is_at(polygon, point, distance)
      distance
    }
  }
}

// A circle's outline is a polygon that lies inside the circle, and within 2 mm of it. Since it
// never sticks out, a fence that just touches the circle is never crossed by its outline.
pub fn Shape.outline(self) -> Polygon {
  claim if self is :polygon(polygon) { result == polygon }

  match self {
    :circle(circle) => circle.inner_polygon()
    :polygon(polygon) => polygon
  }
}

fn Circle.inner_polygon(self) -> Polygon {
  // With this many edges, none is more than 0.5 mm from its arc. Rounding the corners toward the
  // centre adds less than 1.5 mm.
  count = 4 * (@radius.isqrt() + 1)
  corners = List.filled_by(count, index => {
    angle = tau * F64(index) / F64(count)
    Point {
      x: @centre.x + @share_of_radius(angle.cos()),
      y: @centre.y + @share_of_radius(angle.sin()),
    }
  })

  Polygon { corners }
}

fn Circle.share_of_radius(self, share: F64) -> Int {
  (F64(@radius) * share).trunc().to_int() else panic("a sine or a cosine is from -1 to 1")
}
