// Draws the lines of the plan's sensors, fences and reaches over the shaded floor.
import ./canvas { Canvas, Pen }
import ./fence_ends { Posts }
import ./floor_shading { is_blind }
import ./geometry { Polygon, Segment, Shape }
import ./grid { Grid }
import ./palette
import ./plan { Plan }

// Whether a line may be drawn over this pixel. That of a fence or a reach may wherever it covers
// any of the pixel, and so may a sensor's, except on ground that's marked as having no sensor.
pub spec fn is_on_a_line(plan: Plan, grid: Grid, column: Int, row: Int) -> Bool {
  (not is_blind(plan, grid, column, row) and any sensor in plan.sensors {
    is_on_outline(sensor.outline(), palette.sensor_pen, grid, column, row)
  })
    or (any fence in plan.fences { is_on_segment(fence, palette.fence_pen, grid, column, row) })
    or (any robot in plan.robots {
      is_on_outline(robot.target.outline, palette.reach_pen, grid, column, row)
    })
}

spec fn is_on_outline(outline: Polygon, pen: Pen, grid: Grid, column: Int, row: Int) -> Bool {
  any corner in 0..outline.corners.size {
    is_on_segment(outline.edge(corner), pen, grid, column, row)
  }
}

spec fn is_on_segment(segment: Segment, pen: Pen, grid: Grid, column: Int, row: Int) -> Bool {
  pen.coverage(grid.position_of(segment.from), grid.position_of(segment.to), column, row) > 0
}

// A sensor's line is kept off blind ground only by the pixel's being reserved, which
// shows_verdict says.
pub spec fn differs_only_on_lines(map: Canvas, shaded: Canvas, plan: Plan, grid: Grid) -> Bool {
  map.width == grid.columns and map.height == grid.rows and every row in 0..grid.rows {
    every column in 0..grid.columns {
      if shaded.at(column, row).is_reserved == is_blind(plan, grid, column, row) {
        is_on_a_line(plan, grid, column, row) or map.at(column, row) == shaded.at(column, row)
      }
    }
  }
}

pub fn draw(edit map: Canvas, plan: Plan, grid: Grid) {
  proved require map.width == grid.columns and map.height == grid.rows
  claim differs_only_on_lines(map, old map, plan, grid)

  for sensor in plan.sensors {
    invariant differs_only_on_lines(map, old map, plan, grid)

    draw_outline(edit map, grid, sensor, palette.sensor_pen)
  }

  posts = Posts(plan.fences, grid)
  for fence in plan.fences {
    invariant differs_only_on_lines(map, old map, plan, grid)

    trim = posts.trim_for(fence)
    (from, to) = (grid.position_of(fence.from), grid.position_of(fence.to))
    map.stroke_where(from, to, palette.fence_pen, pixel => trim.keeps(pixel))
  }

  // The outline shows a reach even if it's too small to cover the middle of any pixel.
  for robot in plan.robots {
    invariant differs_only_on_lines(map, old map, plan, grid)

    draw_outline(edit map, grid, robot.reach, palette.reach_pen)
  }
}

fn draw_outline(edit map: Canvas, grid: Grid, shape: Shape, pen: Pen) {
  claim map.width == old map.width and map.height == old map.height
  claim every row in 0..map.height {
    every column in 0..map.width {
      (is_on_outline(shape.outline(), pen, grid, column, row)
          and not pen.spares((old map).at(column, row)))
        or map.at(column, row) == (old map).at(column, row)
    }
  }

  outline = shape.outline()
  for corner in 0..outline.corners.size { draw_segment(edit map, grid, outline.edge(corner), pen) }
}

fn draw_segment(edit map: Canvas, grid: Grid, segment: Segment, pen: Pen) {
  claim map.width == old map.width and map.height == old map.height
  claim every row in 0..map.height {
    every column in 0..map.width {
      (is_on_segment(segment, pen, grid, column, row) and not pen.spares((old map).at(column, row)))
        or map.at(column, row) == (old map).at(column, row)
    }
  }

  map.stroke(grid.position_of(segment.from), grid.position_of(segment.to), pen)
}
