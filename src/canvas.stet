// A picture in memory. Pixel (0, 0) is at the top left, and its centre is at (0.5, 0.5).
import shading { Rgb, Rgba, Vec2, saturate, smoothstep, vec2 }

// Pixels are kept as packed sRGB bytes, row by row.
pub type Canvas { pub readonly width: Int, pub readonly height: Int, pixels: List<u32> }
  where width > 0 and height > 0

pub fn Canvas.new(width: Int, height: Int, background: Rgb) -> Canvas {
  Canvas { width, height, pixels: List.filled(width * height, background.opaque().to_packed()) }
}

// Asks `color_at` for the color of each column and row, on all cores.
pub fn Canvas.painted(width: Int, height: Int, color_at: pure fn(Int, Int) -> Rgb) -> Canvas {
  var pixels = List.filled(width * height, u32(0))
  pixels.parallel_chunks(width, (start, edit line) => {
    for column, edit pixel in line { pixel = color_at(column, start / width).opaque().to_packed() }
  })

  Canvas { width, height, pixels }
}

pub fn Canvas.paste(edit self, other: Canvas, left: Int, top: Int) {
  require 0 <= left <= @width - other.width and 0 <= top <= @height - other.height

  for row in 0..other.height {
    for column in 0..other.width {
      @pixels[(top + row) * @width + left + column] = other.pixels[row * other.width + column]
    }
  }
}

// `width` is in pixels.
pub data Pen { color: Rgb, width: F32 }

// Draws a smooth line with round ends. Any part of it may be off the canvas.
pub fn Canvas.stroke(edit self, from: Vec2, to: Vec2, pen: Pen) {
  radius = pen.width / 2
  margin = radius + 1
  path = to - from
  (top, bottom) = pixels_between(from.y, to.y, margin, @height)
  for row in top..bottom {
    y = F32(row) + 0.5

    // Only the part of the line that's near this row can touch it.
    (enters, leaves) = if path.y == 0 {
      (from.x, to.x)
    } else {
      (
        from.x + path.x * saturate((y - margin - from.y) / path.y),
        from.x + path.x * saturate((y + margin - from.y) / path.y),
      )
    }

    (left, right) = pixels_between(enters, leaves, margin, @width)
    for column in left..right {
      offset = vec2(F32(column) + 0.5, y) - from
      share = if from == to { 0 } else { saturate(offset.dot(path) / path.length_squared()) }
      coverage = smoothstep(radius + 0.5, radius - 0.5, (offset - path * share).length())
      edit pixel = @pixels[row * @width + column]
      if coverage > 0 {
        pixel = Rgba.from_packed(pixel).mix(pen.color.opaque(), coverage).to_packed()
      }
    }
  }
}

// The range of rows or columns, out of `count`, that's between a and b or within `margin` of them.
fn pixels_between(a: F32, b: F32, margin: F32, count: Int) -> (Int, Int) {
  ((min(a, b) - margin).to_int_clamped(0, count), (max(a, b) + margin + 1).to_int_clamped(0, count))
}

// Passes a binary PPM file to `add`, a row at a time.
pub fn Canvas.write_ppm<E>(self, add: fn([u8]) fails E) {
  add("P6\n{@width} {@height}\n255\n")
  var bytes = List<u8>()
  for line in @pixels.chunks(@width) {
    bytes.clear()
    for pixel in line { bytes.extend(pixel.le_bytes()[..3]) }
    add(bytes)
  }
}

// The pixel as CSS would write it, 0xrrggbb.
pub fn Canvas.hex_at(self, column: Int, row: Int) -> Int {
  require 0 <= column < @width and 0 <= row < @height

  [red, green, blue, _] = @pixels[row * @width + column].le_bytes()
  (Int(red) << 16) | (Int(green) << 8) | Int(blue)
}
