import shading { srgb, vec2 }
import ./fixtures { shows, speed_table }
import ./model { hex_of }

fn labels(rows: [(Int, Int)]) -> List<Text> {
  speed_entries(speed_table(rows)).map(entry => entry.label)
}

test "the key lists each row once, and the stop below the first" {
  expect labels([(300, 100), (1000, 900), (300, 100)])
    == ["allowed speed", "900 mm/s from 1000 mm", "100 mm/s from 300 mm", "0 mm/s below 300 mm"]
  expect labels([(0, 50)]) == ["allowed speed", "50 mm/s from 0 mm"]
}

test "a table of 20 rows is listed whole, and one of 21 is sampled" {
  expect labels(List.filled_by(20, at => (at, at)))[1..]
    == List.filled_by(20, at => "{19 - at} mm/s from {19 - at} mm")
  expect labels(List.filled_by(21, at => (at, at)))[1] == "20 of 21 rows"
}

test "a long table is sampled from end to end, and the key says so" {
  shown = labels(List.filled_by(1000, at => (at, at + 1)))
  expect shown[1..3] == ["20 of 1000 rows", "1000 mm/s from 999 mm"]
  expect shown[21..] == ["1 mm/s from 0 mm"]
}

// floor_map.tests expects the same colors on the map, for the same table.
test "the swatches have the map's colors" {
  key = draw(speed_table([(300, 100), (1000, 900)]), 10)
  expect [1, 2, 3, 4].map(line => key.hex_at(5, line * line_height + 5))
    == [0xb4_f0_b0, 0xe8_6f_2d, 0xbe_2a_2e, 0x7d_12_1e]
}

// A swatch, with its label beside it.
fn line_of(label: Str, color_at: pure fn(Vec2) -> Rgb) -> Canvas {
  var line = Canvas.painted(
    50 + lettering.width_of("edge of sensor coverage"),
    line_height,
    (column, row) => {
      pixel = vec2(F32(column) + 0.5, F32(row) + 0.5)
      Paint { color: if column < 40 and row < 22 { color_at(pixel) } else { palette.paper } }
    },
  )

  lettering.write(edit line, label, 50, 4, palette.ink)
  line
}

fn stripe(pixel: Vec2, color: Rgb, half_width: F32) -> Rgb {
  if (pixel.y - 11).abs() < half_width { color } else { palette.paper }
}

test "each label is beside the color, pattern or line that it names" {
  rows = speed_table([(300, 100), (1000, 900)])
  key = draw(rows, 10)
  expected = [
    line_of("allowed speed", _ => palette.paper),
    line_of("900 mm/s from 1000 mm", _ => palette.speed_color(900, rows)),
    line_of("100 mm/s from 300 mm", _ => palette.speed_color(100, rows)),
    line_of("0 mm/s below 300 mm", _ => palette.speed_color(0, rows)),
    line_of("0 mm/s in robot reach", _ => palette.reach),
    line_of("0 mm/s with no sensor", palette.unseen),
    line_of("", _ => palette.paper),
    line_of("inaccessible", palette.fenced_off),
    line_of("fence", pixel => stripe(pixel, palette.fence_pen.color, 2.5)),
    line_of("edge of sensor coverage", pixel => stripe(pixel, palette.sensor_pen.color, 1)),
    line_of("table breakpoint", pixel => stripe(pixel, palette.contour, 1)),
  ]
  expect key.height == expected.size * line_height
  line = each(0..expected.size)
  expect shows(key, expected[line], 0, line * line_height)
}

test "the key says when some breakpoints have no contour at this scale" {
  key = draw(speed_table([(300, 100), (1000, 900)]), 234)
  expected = line_of("some table breakpoints", pixel => stripe(pixel, palette.contour, 1))
  expect shows(key, expected, 0, 10 * line_height)
}

test "any table has a key" (distance: speeds.Distance, speed: speeds.Speed, scale: Length) {
  expect draw(speed_table([(distance, speed)]), scale).height >= 9 * line_height
}

test "a huge top speed leaves the other swatches clearly different" {
  key = draw(speed_table([(300, 100), (700, 250), (1200, 600), (2000, 999_999)]), 10)
  expect [4, 3, 2, 1].map(line => key.hex_at(5, line * line_height + 5))
    == [0xe8_6f_2d, 0xf5_ad_3d, 0xec_df_6b, 0xb4_f0_b0]
}

// Seven different speeds fall on the ramp's four colors, and halfway between them.
test "the swatches go by the order of the speeds, whatever their sizes" (
  rises: [u32; 7],
  repeated: u8,
) {
  ramp = [srgb(0xe8_6f_2d), srgb(0xf5_ad_3d), srgb(0xec_df_6b), srgb(0xb4_f0_b0)]
  var ranks = List.filled_by(8, rank => rank)
  ranks.insert(Int(repeated) % 8, Int(repeated) % 8)
  rows = List.filled_by(9, at => (100 * at, rises[..ranks[at]].sum(rise => Int(rise) + 1)))
  key = draw(speed_table(rows), 10)
  for at, rank in ranks {
    expected = if rank == 0 {
      0xbe_2a_2e
    } else {
      hex_of(ramp[(rank - 1) / 2].mix(ramp[rank / 2], 0.5))
    }

    expect key.hex_at(5, (9 - at) * line_height + 5) == expected
  }
}

test "the key ends with a magenta line if the map has a way" {
  key = draw(speed_table([(300, 100), (1000, 900)]), 10, has_way: true)
  expect key.height == 12 * line_height
  expected = line_of("unseen way to a robot", pixel => stripe(pixel, srgb(0xff_00_ff), 1.5))
  expect shows(key, expected, 0, 11 * line_height)
}
