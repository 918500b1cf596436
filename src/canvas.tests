import shading { black, srgb, white }

test "a PPM file has its rows from the top, and red, green and blue in each pixel" {
  canvas = Canvas.painted(3, 2, (column, row) => {
    Paint { color: if (column, row) == (1, 0) { srgb(0x10_80_f0) } else { black } }
  })

  var file = List<u8>()
  canvas.write_ppm(bytes => file.extend(bytes))
  expect file == concat(["P6\n3 2\n255\n", [0, 0, 0, 0x10, 0x80, 0xf0], List.filled(12, u8(0))])
  expect canvas.hex_at(1, 0) == 0x10_80_f0
}

fn stroked(from: Vec2, to: Vec2) -> List<Text> {
  var canvas = Canvas(5, 3, white)
  canvas.stroke(from, to, Pen { color: black, width: 1 })
  List.filled_by(3, row => {
    List.filled_by(5, column => if canvas.hex_at(column, row) == 0 { "#" } else { "." }).join("")
  })
}

test "a stroke goes from end to end, and is cut off at the canvas's edges" {
  expect stroked(vec2(1.5, 0.5), vec2(3.5, 0.5)) == [".###.", ".....", "....."]
  expect stroked(vec2(4.5, 900), vec2(4.5, 1.5)) == [".....", "....#", "....#"]
  expect stroked(vec2(-8.5, -9.5), vec2(11.5, 10.5)) == [".#...", "..#..", "...#."]
  expect stroked(vec2(2.5, 1.5), vec2(2.5, 1.5)) == [".....", "..#..", "....."]
  expect stroked(vec2(-9, -9), vec2(-3, 50)) == [".....", ".....", "....."]
}
