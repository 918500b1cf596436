// Lays pixels over the floor. On the floor y runs upward, and in a picture rows run downward.
import shading { Vec2, vec2 }
import ./geometry { Length, Point }
import ./plan { Floor }

// This keeps a map within about a gigabyte of memory.
pub const max_pixels_across = 10_000
const usual_pixels_across = 1500

// `scale` is the size of a pixel in mm.
pub type Grid {
  pub readonly floor: Floor,
  pub readonly scale: Length,
  pub readonly columns: Int,
  pub readonly rows: Int,
}
  // The pixels cover all of the floor, and each has some of it.
  claim (@columns - 1) * @scale < @floor.width <= @columns * @scale
  claim (@rows - 1) * @scale < @floor.depth <= @rows * @scale
  claim @columns <= max_pixels_across and @rows <= max_pixels_across

pub data ScaleTooFine { finest: Int }

// With no scale, it chooses a round one that suits a screen.
pub fn Grid.new(floor: Floor, chosen_scale: Length?) -> Grid {
  claim if succeeds {
    result.floor == floor and result.scale == (chosen_scale else result.scale)
  }

  // Only a chosen scale is refused, and only if the map would be too large.
  claim fails
    == (chosen_scale is some(chosen) and max(floor.width, floor.depth) > chosen * max_pixels_across)

  longer_side = max(floor.width, floor.depth)
  scale = chosen_scale else round_number_from(longer_side.ceil_div(usual_pixels_across))
  finest = longer_side.ceil_div(max_pixels_across)
  if scale < finest { fail ScaleTooFine { finest } }
  Grid { floor, scale, columns: floor.width.ceil_div(scale), rows: floor.depth.ceil_div(scale) }
}

// The first of 1, 2, 5, 10, 20, 50 and so on that's at least `least`.
pub fn round_number_from(least: Int) -> Int {
  var power = 1
  loop {
    for digit in [1, 2, 5] {
      if digit * power >= least { return digit * power }
    }

    power *= 10
  }
}

// The point that a pixel stands for: the middle of the part of it that's on the floor.
pub fn Grid.point_at(self, column: Int, row: Int) -> Point {
  require 0 <= column < @columns and 0 <= row < @rows
  claim 0 <= result.x < @floor.width and 0 <= result.y < @floor.depth
  claim result.x / @scale == column and result.y / @scale == @rows - 1 - row
  claim if (column + 1) * @scale <= @floor.width { result.x % @scale == @scale / 2 }
  claim if (@rows - row) * @scale <= @floor.depth { result.y % @scale == @scale / 2 }

  Point { x: @middle(column, @floor.width), y: @middle(@rows - 1 - row, @floor.depth) }
}

// Where a point falls in the picture, in pixels from its top left.
pub fn Grid.position_of(self, point: Point) -> Vec2 {
  vec2(F32(point.x) / F32(@scale), F32(@rows) - F32(point.y) / F32(@scale))
}

fn Grid.middle(self, index: Int, floor_end: Int) -> Int {
  (index * @scale + min((index + 1) * @scale, floor_end)) / 2
}
