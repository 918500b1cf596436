// Draws the floor, shaded by the verdict at each pixel.
import shading { Rgb, Vec2, vec2 }
import ./canvas { Canvas }
import ./contours { Contours }
import ./grid { Grid }
import ./palette
import ./plan { Plan }
import ./safety { Verdict }
import ./speeds { Speed, Table }

pub fn draw(plan: Plan, speeds: Table, grid: Grid) -> Canvas {
  top_speed = speeds.top_speed()
  contours = Contours(speeds, grid.scale)
  Canvas.painted(grid.columns, grid.rows, (column, row) => {
    verdict = safety.judge(plan, speeds, grid.point_at(column, row))
    ground = ground_color(verdict, top_speed, vec2(F32(column) + 0.5, F32(row) + 0.5))
    match verdict {
      :in_reach | :fenced_off => ground
      :unseen(separation) | :seen(separation, _) =>
        ground.mix(palette.contour, contours.coverage(separation))
    }
  })
}

fn ground_color(verdict: Verdict, top_speed: Speed, pixel: Vec2) -> Rgb {
  match verdict {
    :in_reach => palette.reach
    :fenced_off => palette.fenced_off(pixel)
    :unseen(_) => palette.unseen(pixel)
    :seen(_, speed) => palette.speed_color(speed, top_speed)
  }
}
