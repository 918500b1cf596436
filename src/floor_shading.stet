// Shades the floor by the verdict at each pixel, a tile at a time.
import parallel
import shading { Rgb, Vec2, vec2 }
import ./canvas { Canvas, Paint, Pixel, pixel_middle }
import ./contours { Contours }
import ./grid { Grid }
import ./palette
import ./plan { Plan }
import ./safety { Verdict, is_verdict }
import ./speeds { Table }

// All that decides the color of a pixel of the floor.
pub type Shader {
  pub readonly plan: read Plan,
  pub readonly speeds: read Table,
  pub readonly grid: Grid,
  contours: Contours,
}

pub fn Shader.new(plan: Plan, speeds: Table, grid: Grid) -> Shader {
  claim identical(result.plan, plan) and identical(result.speeds, speeds)
  claim identical(result.grid, grid) and identical(result.contours, Contours(speeds, grid.scale))

  Shader { plan, speeds, grid, contours: Contours(speeds, grid.scale) }
}

// Whether the pixel has the color of the verdict that the rules give for its point.
pub spec fn Shader.shows_verdict(self, pixel: Pixel, column: Int, row: Int) -> Bool {
  opaque

  claim if result { pixel.is_reserved == is_blind(@plan, @grid, column, row) }

  0 <= column < @grid.columns and 0 <= row < @grid.rows and any verdict: Verdict {
    is_verdict(@plan, @speeds, @grid.point_at(column, row), verdict)
      and pixel == @paint_for(verdict, column, row).pixel()
  }
}

// Whether the pixel is to be marked as having no sensor.
pub spec fn is_blind(plan: Plan, grid: Grid, column: Int, row: Int) -> Bool {
  0 <= column < grid.columns
    and 0 <= row < grid.rows
    and safety.is_unseen(plan, grid.point_at(column, row))
}

// The floor is shaded in squares of this many pixels each way. It only affects speed.
const tile_side = 32

pub fn Shader.shade(self) -> Canvas {
  claim result.width == @grid.columns and result.height == @grid.rows
  claim every row in 0..@grid.rows {
    every column in 0..@grid.columns { @shows_verdict(result.at(column, row), column, row) }
  }

  var map = Canvas(@grid.columns, @grid.rows, palette.paper)

  // Tiles are made a band at a time, so that the whole map isn't held twice.
  for band in 0..@grid.rows.ceil_div(tile_side) {
    // The bands above this one are done.
    invariant @is_shaded_before(map, 0, band * tile_side)

    top = band * tile_side
    tiles =
      parallel.filled_by(@grid.columns.ceil_div(tile_side), at => @shade_tile(at * tile_side, top))
    for at, tile in tiles {
      invariant @is_shaded_before(map, at * tile_side, top)

      map.paste(tile, at * tile_side, top)
    }
  }

  map
}

// Whether all is shaded that comes before the tile with this top left.
spec fn Shader.is_shaded_before(self, map: Canvas, left: Int, top: Int) -> Bool {
  map.width == @grid.columns and map.height == @grid.rows and every row in 0..@grid.rows {
    every column in 0..@grid.columns {
      if row < top or (row < top + tile_side and column < left) {
        @shows_verdict(map.at(column, row), column, row)
      }
    }
  }
}

fn Shader.shade_tile(self, left: Int, top: Int) -> Canvas {
  require 0 <= left < @grid.columns and 0 <= top < @grid.rows
  claim result.width == min(tile_side, @grid.columns - left)
  claim result.height == min(tile_side, @grid.rows - top)
  claim every row in top..top + result.height {
    every column in left..left + result.width {
      @shows_verdict(result.at(column - left, row - top), column, row)
    }
  }

  (width, height) = (min(tile_side, @grid.columns - left), min(tile_side, @grid.rows - top))
  points = List.filled_by(width * height, at => @grid.point_at(left + at % width, top + at / width))

  // Both of these run in parallel too. A narrow floor has fewer tiles in a band than there are
  // cores, and those that would stand idle join in here.
  verdicts = safety.judge_all(@plan, @speeds, points)
  Canvas.painted(width, height, (across, down) => {
    (column, row, at) = (left + across, top + down, down * width + across)
    paint = @paint_for(verdicts[at], column, row)
    prove @shows_verdict(paint.pixel(), column, row) by {
      prove points[at] == @grid.point_at(column, row)
      prove is_verdict(@plan, @speeds, @grid.point_at(column, row), verdicts[at])
    }

    paint
  })
}

// The color that says this verdict. Only ground that's shaded by distance has contours.
spec fn Shader.color_for(self, verdict: Verdict, column: Int, row: Int) -> Rgb {
  // This is written out, so that a slip in pixel_middle can't change the claim too.
  pixel = vec2(F32(column) + 0.5, F32(row) + 0.5)
  match verdict {
    :in_reach => palette.reach
    :fenced_off => palette.fenced_off(pixel)
    :unseen(separation) =>
      palette.unseen(pixel).mix(palette.contour, @contours.coverage(separation))
    :seen(separation, speed) =>
      palette.speed_color(speed, @speeds).mix(palette.contour, @contours.coverage(separation))
  }
}

fn Shader.paint_for(self, verdict: Verdict, column: Int, row: Int) -> Paint {
  claim result.is_reserved == (verdict is :unseen(_))
  claim identical(result.color, @color_for(verdict, column, row))

  ground = ground_color(verdict, @speeds, pixel_middle(column, row))
  color = match verdict {
    :in_reach | :fenced_off => ground
    :unseen(separation) | :seen(separation, _) =>
      ground.mix(palette.contour, @contours.coverage(separation))
  }

  // Blind ground is reserved, so that the lines of the sensors on each side of it can't hide it.
  Paint { color, is_reserved: verdict is :unseen(_) }
}

fn ground_color(verdict: Verdict, speeds: Table, pixel: Vec2) -> Rgb {
  match verdict {
    :in_reach => palette.reach
    :fenced_off => palette.fenced_off(pixel)
    :unseen(_) => palette.unseen(pixel)
    :seen(_, speed) => palette.speed_color(speed, speeds)
  }
}
