// Draws the floor, shaded by the verdict at each pixel, with the plan's outlines over it.
import ./canvas { Canvas }
import ./floor_shading { Shader }
import ./grid { Grid }
import ./plan { Plan }
import ./plan_lines
import ./speeds { Table }

pub fn draw(plan: Plan, speeds: Table, grid: Grid) -> Canvas {
  claim result.width == grid.columns and result.height == grid.rows
  claim every row in 0..grid.rows {
    every column in 0..grid.columns {
      plan_lines.is_on_a_line(plan, grid, column, row)
        or Shader(plan, speeds, grid).shows_verdict(result.at(column, row), column, row)
    }
  }

  var map = Shader(plan, speeds, grid).shade()
  plan_lines.draw(edit map, plan, grid)
  map
}
