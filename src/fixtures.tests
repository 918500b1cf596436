// Short ways to write shapes in tests.
import ./geometry { Circle, Point, Polygon, Segment, Shape }

// On a small grid, generated points often coincide or line up.
pub type GridLine = Int where -6 <= it <= 6
pub type GridPoint = (GridLine, GridLine)

pub fn at(x: Int, y: Int) -> Point { Point { x, y } }

pub fn circle(x: Int, y: Int, radius: Int) -> Shape { :circle(Circle { centre: at(x, y), radius }) }

pub fn polygon(corners: [(Int, Int)]) -> Shape {
  :polygon(Polygon { corners: corners.map(((x, y)) => at(x, y)) })
}

pub fn rectangle(left: Int, bottom: Int, right: Int, top: Int) -> Shape {
  polygon([(left, bottom), (right, bottom), (right, top), (left, top)])
}

pub fn segment(from_x: Int, from_y: Int, to_x: Int, to_y: Int) -> Segment {
  Segment { from: at(from_x, from_y), to: at(to_x, to_y) }
}
