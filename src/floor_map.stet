// Draws the floor, shaded by the verdict at each pixel, with the plan's outlines over it.
import shading { Rgb, Vec2, vec2 }
import ./canvas { Canvas, Pen }
import ./contours { Contours }
import ./geometry { Segment, Shape }
import ./grid { Grid }
import ./palette
import ./plan { Plan }
import ./safety { Verdict }
import ./speeds { Speed, Table }

// The color that says this verdict. Only ground that's shaded by distance has contours.
spec fn color_for(verdict: Verdict, speeds: Table, contours: Contours, pixel: Vec2) -> Rgb {
  match verdict {
    :in_reach => palette.reach
    :fenced_off => palette.fenced_off(pixel)
    :unseen(separation) => palette.unseen(pixel).mix(palette.contour, contours.coverage(separation))
    :seen(separation, speed) => palette.speed_color(
      min(speed, speeds.top_speed()),
      speeds.top_speed(),
    ).mix(palette.contour, contours.coverage(separation))
  }
}

pub fn draw(plan: Plan, speeds: Table, grid: Grid) -> Canvas {
  var map = shade(plan, speeds, grid)
  for sensor in plan.sensors { draw_outline(edit map, grid, sensor, palette.sensor_pen) }
  for fence in plan.fences { draw_segment(edit map, grid, fence, palette.fence_pen) }

  // The outline shows a reach even if it's too small to cover the middle of any pixel.
  for robot in plan.robots { draw_outline(edit map, grid, robot.reach, palette.reach_pen) }
  map
}

fn draw_outline(edit map: Canvas, grid: Grid, shape: Shape, pen: Pen) {
  outline = shape.outline()
  for corner in 0..outline.corners.size { draw_segment(edit map, grid, outline.edge(corner), pen) }
}

fn draw_segment(edit map: Canvas, grid: Grid, segment: Segment, pen: Pen) {
  map.stroke(grid.place_of(segment.from), grid.place_of(segment.to), pen)
}

fn shade(plan: Plan, speeds: Table, grid: Grid) -> Canvas {
  claim result.width == grid.columns and result.height == grid.rows
  claim every row in 0..grid.rows {
    every column in 0..grid.columns {
      if shade_at(plan, speeds, grid, Contours(speeds, grid.scale), column, row) returns color {
        result.has_color(column, row, color)
      }
    }
  }

  contours = Contours(speeds, grid.scale)
  Canvas.painted(
    grid.columns,
    grid.rows,
    (column, row) => shade_at(plan, speeds, grid, contours, column, row),
  )
}

pub fn shade_at(
  plan: Plan,
  speeds: Table,
  grid: Grid,
  contours: Contours,
  column: Int,
  row: Int,
) -> Rgb {
  require 0 <= column < grid.columns and 0 <= row < grid.rows
  claim identical(
    result,
    color_for(
      safety.judge(plan, speeds, grid.point_at(column, row)),
      speeds,
      contours,
      vec2(F32(column) + 0.5, F32(row) + 0.5),
    ),
  )

  verdict = safety.judge(plan, speeds, grid.point_at(column, row))
  ground = ground_color(verdict, speeds.top_speed(), vec2(F32(column) + 0.5, F32(row) + 0.5))
  match verdict {
    :in_reach | :fenced_off => ground
    :unseen(separation) | :seen(separation, _) =>
      ground.mix(palette.contour, contours.coverage(separation))
  }
}

fn ground_color(verdict: Verdict, top_speed: Speed, pixel: Vec2) -> Rgb {
  match verdict {
    :in_reach => palette.reach
    :fenced_off => palette.fenced_off(pixel)
    :unseen(_) => palette.unseen(pixel)
    :seen(_, speed) => palette.speed_color(speed, top_speed)
  }
}
