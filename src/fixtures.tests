// Short ways to write shapes, plans and tables in tests, and to compare pictures.
import ./canvas { Canvas }
import ./geometry { Bounds, Circle, Point, Polygon, Segment, Shape }
import ./plan { Floor, Plan }
import ./speeds { Row, Table }

// On a small grid, generated points often coincide or line up.
pub type GridLine = Int where -6 <= it <= 6
pub type GridPoint = (GridLine, GridLine)

pub fn at(x: Int, y: Int) -> Point { Point { x, y } }

pub fn points_at(pairs: [(Int, Int)]) -> List<Point> { pairs.map(((x, y)) => at(x, y)) }

pub fn circle(x: Int, y: Int, radius: Int) -> Shape { :circle(Circle { centre: at(x, y), radius }) }

pub fn polygon(corners: [(Int, Int)]) -> Shape { :polygon(Polygon { corners: points_at(corners) }) }

pub fn rectangle(left: Int, bottom: Int, right: Int, top: Int) -> Shape {
  polygon([(left, bottom), (right, bottom), (right, top), (left, top)])
}

pub fn box(left: Int, bottom: Int, right: Int, top: Int) -> Bounds {
  Bounds { low: at(left, bottom), high: at(right, top) }
}

pub fn segment(from_x: Int, from_y: Int, to_x: Int, to_y: Int) -> Segment {
  Segment { from: at(from_x, from_y), to: at(to_x, to_y) }
}

pub fn fence_through(posts: [Point]) -> List<Segment> {
  List.filled_by(posts.size - 1, index => Segment { from: posts[index], to: posts[index + 1] })
}

pub fn speed_table(rows: [(Int, Int)]) -> Table {
  Table(rows.map(((distance, speed)) => Row { distance, speed }))
}

// A floor of 4 m by 2 m, with a fence across it at x = 3000, and a sensor that sees its lower part.
pub fn small_cell(reaches: [Shape]) -> Plan {
  Plan(
    Floor { width: 4000, depth: 2000 },
    reaches,
    fences: [segment(3000, 0, 3000, 2000)],
    sensors: [rectangle(0, 0, 4000, 1500)],
  )
}

// A floor to walk on, with a small robot at its bottom left.
pub fn yard(width: Int, depth: Int, fences: [Segment], sensors: [Shape]) -> Plan {
  Plan(Floor { width, depth }, [circle(0, 0, 1)], fences, sensors)
}

// Whether the canvas has the picture's pixels, with its top left at this column and row.
pub fn shows(canvas: Canvas, picture: Canvas, left: Int, top: Int) -> Bool {
  every row in 0..picture.height {
    every column in 0..picture.width {
      canvas.hex_at(left + column, top + row) == picture.hex_at(column, row)
    }
  }
}
