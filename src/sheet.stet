// Lays out the whole picture: the map in a frame, with its axes, and the key to its right.
import shading { vec2 }
import ./canvas { Canvas, Pen }
import ./floor_map
import ./floor_shading { Shader }
import ./geometry { Point }
import ./grid { Grid, round_number_from }
import ./key
import ./lettering { digit_height }
import ./palette
import ./plan { Plan }
import ./plan_lines
import ./speeds { Table }
import ./way_lines

// These are in pixels.
const map_left = 110
const map_top = 40
const gap = 50
const tick_length = 8
const least_tick_spacing = 100

const origin = vec2(F32(map_left), F32(map_top))
const axis_pen = Pen { color: palette.ink, width: 2 }

pub fn draw(plan: Plan, speeds: Table, grid: Grid, ways: [List<Point>] = []) -> Canvas {
  // Each pixel of the floor that has no line on it shows the verdict at its point.
  claim map_left + grid.columns <= result.width and map_top + grid.rows <= result.height
  claim every row in 0..grid.rows {
    every column in 0..grid.columns {
      plan_lines.is_on_a_line(plan, grid, column, row)
        or way_lines.is_on_a_stroke(
          way_lines.strokes_of(ways, grid, origin),
          map_left + column,
          map_top + row,
        )
        or Shader(plan, speeds, grid)
          .shows_verdict(result.at(map_left + column, map_top + row), column, row)
    }
  }

  legend = key.draw(speeds, grid.scale, has_way: not ways.is_empty())
  key_left = map_left + grid.columns + gap
  height = map_top + max(grid.rows, legend.height) + gap
  var sheet = Canvas(key_left + legend.width + gap / 2, height, palette.paper)
  sheet.paste(legend, key_left, map_top)
  draw_frame(edit sheet, grid)
  draw_axes(edit sheet, grid)

  // The map goes on next, so that nothing but a way can hide any of it.
  sheet.paste(floor_map.draw(plan, speeds, grid), map_left, map_top)

  // Ways are drawn on the sheet, so that a ring at the floor's edge isn't cut off.
  way_lines.draw(edit sheet, way_lines.strokes_of(ways, grid, origin))
  sheet
}

// The frame is just outside the map, so that it hides none of it.
fn draw_frame(edit sheet: Canvas, grid: Grid) {
  (left, right) = (F32(map_left - 1), F32(map_left + grid.columns + 1))
  (top, bottom) = (F32(map_top - 1), F32(map_top + grid.rows + 1))
  for x in [left, right] { sheet.stroke(vec2(x, top), vec2(x, bottom), axis_pen) }
  for y in [top, bottom] { sheet.stroke(vec2(left, y), vec2(right, y), axis_pen) }
}

fn draw_axes(edit sheet: Canvas, grid: Grid) {
  spacing = round_number_from(least_tick_spacing * grid.scale)
  for x in 0..=grid.floor.width by spacing {
    tick = origin + grid.position_of(Point { x, y: 0 }) + vec2(0, 1)
    sheet.stroke(tick, tick + vec2(0, F32(tick_length)), axis_pen)
    left = map_left + x / grid.scale - lettering.width_of("{x}") / 2
    lettering.write(edit sheet, "{x}", left, map_top + grid.rows + 2 * tick_length, palette.ink)
  }

  for y in 0..=grid.floor.depth by spacing {
    tick = origin + grid.position_of(Point { x: 0, y }) - vec2(1, 0)
    sheet.stroke(tick, tick - vec2(F32(tick_length), 0), axis_pen)
    left = map_left - 2 * tick_length - lettering.width_of("{y}")
    top = map_top + grid.rows - y / grid.scale - digit_height / 2
    lettering.write(edit sheet, "{y}", left, top, palette.ink)
  }

  lettering.write(edit sheet, "floor in mm", map_left, map_top - 2 * digit_height, palette.ink)
}
