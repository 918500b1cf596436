import shading { black, srgb }

test "a PPM file has its rows from the top, and red, green and blue in each pixel" {
  canvas = Canvas.painted(3, 2, (column, row) => {
    if (column, row) == (1, 0) { srgb(0x10_80_f0) } else { black }
  })

  var file = List<u8>()
  canvas.write_ppm(bytes => file.extend(bytes))
  expect file == concat(["P6\n3 2\n255\n", [0, 0, 0, 0x10, 0x80, 0xf0], List.filled(12, u8(0))])
  expect canvas.hex_at(1, 0) == 0x10_80_f0
}
