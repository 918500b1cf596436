// A picture in memory. Pixel (0, 0) is at the top left, and its centre is at (0.5, 0.5).
import shading { Rgb }

// Pixels are kept as packed sRGB bytes, row by row.
pub type Canvas { pub readonly width: Int, pub readonly height: Int, pixels: List<u32> }
  where width > 0 and height > 0

pub fn Canvas.new(width: Int, height: Int, background: Rgb) -> Canvas {
  Canvas { width, height, pixels: List.filled(width * height, background.opaque().to_packed()) }
}

// Asks `color_at` for the color of each column and row, on all cores.
pub fn Canvas.painted(width: Int, height: Int, color_at: pure fn(Int, Int) -> Rgb) -> Canvas {
  var pixels = List.filled(width * height, u32(0))
  pixels.parallel_chunks(width, (start, edit line) => {
    for column, edit pixel in line { pixel = color_at(column, start / width).opaque().to_packed() }
  })

  Canvas { width, height, pixels }
}

// Passes a binary PPM file to `add`, a row at a time.
pub fn Canvas.write_ppm<E>(self, add: fn([u8]) fails E) {
  add("P6\n{@width} {@height}\n255\n")
  var bytes = List<u8>()
  for line in @pixels.chunks(@width) {
    bytes.clear()
    for pixel in line { bytes.extend(pixel.le_bytes()[..3]) }
    add(bytes)
  }
}

// The pixel as CSS would write it, 0xrrggbb.
pub fn Canvas.hex_at(self, column: Int, row: Int) -> Int {
  require 0 <= column < @width and 0 <= row < @height

  [red, green, blue, _] = @pixels[row * @width + column].le_bytes()
  (Int(red) << 16) | (Int(green) << 8) | Int(blue)
}
