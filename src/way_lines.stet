// Draws the ways that --walk finds. Each is a line that ends in a ring.
import math { tau }
import shading { Vec2, vec2 }
import ./canvas { Canvas }
import ./geometry { Point }
import ./grid { Grid }
import ./palette { way_pen }

const ring_radius = 9  // in pixels
const ring_sides = 24

pub data Stroke { from: Vec2, to: Vec2 }

// `origin` is where the map's top left is on the sheet.
pub fn strokes_of(ways: [List<Point>], grid: Grid, origin: Vec2) -> List<Stroke> {
  claim if ways.is_empty() { result.is_empty() }

  var strokes = List<Stroke>()
  for way in ways {
    line = way.map(place => origin + grid.position_of(place))
    end = line.last() else panic("a way has a place")
    strokes.append(through(line) + through(ring_round(end)))
  }

  strokes
}

fn ring_round(centre: Vec2) -> List<Vec2> {
  List.filled_by(ring_sides + 1, corner => {
    angle = tau * F64(corner) / F64(ring_sides)
    centre + vec2(F32(angle.cos()), F32(angle.sin())) * F32(ring_radius)
  })
}

fn through(points: [Vec2]) -> List<Stroke> {
  List.filled_by(points.size - 1, at => Stroke { from: points[at], to: points[at + 1] })
}

pub spec fn is_on_a_stroke(strokes: [Stroke], column: Int, row: Int) -> Bool {
  any stroke in strokes { way_pen.coverage(stroke.from, stroke.to, column, row) > 0 }
}

pub fn draw(edit sheet: Canvas, strokes: [Stroke]) {
  claim sheet.width == old sheet.width and sheet.height == old sheet.height
  claim every row in 0..sheet.height {
    every column in 0..sheet.width {
      is_on_a_stroke(strokes, column, row) or sheet.at(column, row) == (old sheet).at(column, row)
    }
  }

  for stroke in strokes { sheet.stroke(stroke.from, stroke.to, way_pen) }
}
