// A picture in memory. Pixel (0, 0) is at the top left.
import parallel
import shading { Rgb, Rgba, Vec2, saturate, smoothstep, vec2 }

pub fn pixel_middle(column: Int, row: Int) -> Vec2 { vec2(F32(column) + 0.5, F32(row) + 0.5) }

// Some pens leave a reserved pixel alone.
pub data Paint { color: Rgb, is_reserved: Bool = false }

// The color is kept as sRGB bytes, so that a pixel takes four in all.
pub data Pixel { red: u8, green: u8, blue: u8, is_reserved: Bool }

fn Pixel.of(packed: u32, is_reserved: Bool) -> Pixel {
  [red, green, blue, _] = packed.le_bytes()
  Pixel { red, green, blue, is_reserved }
}

pub fn Paint.pixel(self) -> Pixel { Pixel.of(@color.opaque().to_packed(), @is_reserved) }

fn Pixel.mix(self, color: Rgb, share: F32) -> Pixel {
  claim result.is_reserved == @is_reserved

  packed = u32(@red) | (u32(@green) << 8) | (u32(@blue) << 16) | 0xff_00_00_00
  Pixel.of(Rgba.from_packed(packed).mix(color.opaque(), share).to_packed(), @is_reserved)
}

// Pixels are kept row by row.
pub type Canvas { pub readonly width: Int, pub readonly height: Int, pixels: List<Pixel> }
  where width > 0 and height > 0
  claim @pixels.size == @width * @height

pub spec fn Canvas.at(self, column: Int, row: Int) -> Pixel {
  @pixels.get(row * @width + column) else Pixel { red: 0, green: 0, blue: 0, is_reserved: false }
}

pub spec fn Canvas.has_paint(self, column: Int, row: Int, paint: Paint) -> Bool {
  @at(column, row) == paint.pixel()
}

pub fn Canvas.new(width: Int, height: Int, background: Rgb) -> Canvas {
  claim result.width == width and result.height == height

  Canvas { width, height, pixels: List.filled(width * height, Paint { color: background }.pixel()) }
}

// Asks `paint_at` for the paint of each column and row, on all cores.
pub fn Canvas.painted(width: Int, height: Int, paint_at: pure fn(Int, Int) -> Paint) -> Canvas {
  claim result.width == width and result.height == height
  claim every row in 0..height {
    every column in 0..width {
      if paint_at(column, row) returns paint { result.has_paint(column, row, paint) }
    }
  }

  pixels =
    parallel.filled_by(width * height, index => paint_at(index % width, index / width).pixel())

  Canvas { width, height, pixels }
}

pub fn Canvas.paste(edit self, other: Canvas, left: Int, top: Int) {
  require 0 <= left <= @width - other.width and 0 <= top <= @height - other.height
  claim @width == old @width and @height == old @height
  claim every row in 0..other.height {
    every column in 0..other.width { @at(left + column, top + row) == other.at(column, row) }
  }

  claim every row in 0..@height {
    every column in 0..@width {
      (left <= column < left + other.width and top <= row < top + other.height)
        or @at(column, row) == (old self).at(column, row)
    }
  }

  for row in 0..other.height {
    for column in 0..other.width {
      @pixels[(top + row) * @width + left + column] = other.pixels[row * other.width + column]
    }
  }
}

// `width` is in pixels.
pub data Pen { color: Rgb, width: F32, spares_reserved: Bool = false }

pub fn Pen.spares(self, pixel: Pixel) -> Bool { @spares_reserved and pixel.is_reserved }

// How much of a pixel is covered by this pen's line between two positions, from 0 to 1.
pub fn Pen.coverage(self, from: Vec2, to: Vec2, column: Int, row: Int) -> F32 {
  (radius, path) = (@width / 2, to - from)
  offset = pixel_middle(column, row) - from
  share = if from == to { 0 } else { saturate(offset.dot(path) / path.length_squared()) }
  smoothstep(radius + 0.5, radius - 0.5, (offset - path * share).length())
}

// Draws a smooth line with round ends. Any part of it may be off the canvas.
pub fn Canvas.stroke(edit self, from: Vec2, to: Vec2, pen: Pen) {
  @stroke_where(from, to, pen, _ => true)
}

// Draws just those pixels of that line whose middles `is_kept` accepts.
pub fn Canvas.stroke_where(
  edit self,
  from: Vec2,
  to: Vec2,
  pen: Pen,
  is_kept: pure fn(Vec2) -> Bool,
) {
  claim @width == old @width and @height == old @height
  claim every row in 0..@height {
    every column in 0..@width {
      (pen.coverage(from, to, column, row) > 0 and not pen.spares((old self).at(column, row)))
        or @at(column, row) == (old self).at(column, row)
    }
  }

  margin = pen.width / 2 + 1
  path = to - from
  (top, bottom) = pixels_between(from.y, to.y, margin, @height)
  for row in top..bottom {
    y = pixel_middle(0, row).y

    // Only the part of the line that's near this row can touch it.
    (enters, leaves) = if path.y == 0 {
      (from.x, to.x)
    } else {
      (
        from.x + path.x * saturate((y - margin - from.y) / path.y),
        from.x + path.x * saturate((y + margin - from.y) / path.y),
      )
    }

    (left, right) = pixels_between(enters, leaves, margin, @width)
    for column in left..right {
      coverage = pen.coverage(from, to, column, row)
      edit pixel = @pixels[row * @width + column]
      if coverage > 0 and not pen.spares(pixel) and is_kept(pixel_middle(column, row)) {
        pixel = pixel.mix(pen.color, coverage)
      }
    }
  }
}

// The range of rows or columns, out of `count`, that's between a and b or within `margin` of them.
fn pixels_between(a: F32, b: F32, margin: F32, count: Int) -> (Int, Int) {
  ((min(a, b) - margin).to_int_clamped(0, count), (max(a, b) + margin + 1).to_int_clamped(0, count))
}

// Passes a binary PPM file to `add`, a row at a time.
pub fn Canvas.write_ppm<E>(self, add: fn([u8]) fails E) {
  add("P6\n{@width} {@height}\n255\n")
  var bytes = List<u8>()
  for line in @pixels.chunks(@width) {
    bytes.clear()
    for pixel in line { bytes.extend([pixel.red, pixel.green, pixel.blue]) }
    add(bytes)
  }
}

// The pixel as CSS would write it, 0xrrggbb.
pub fn Canvas.hex_at(self, column: Int, row: Int) -> Int {
  require 0 <= column < @width and 0 <= row < @height

  Pixel { red, green, blue, .. } = @pixels[row * @width + column]
  (Int(red) << 16) | (Int(green) << 8) | Int(blue)
}
