import ./fixtures { speed_table }

fn labels(rows: [(Int, Int)]) -> List<Text> {
  speed_entries(speed_table(rows)).map(entry => entry.label)
}

test "the key lists each row once, and the stop below the first" {
  expect labels([(300, 100), (1000, 900), (300, 100)])
    == ["allowed speed", "900 mm/s from 1000 mm", "100 mm/s from 300 mm", "0 mm/s below 300 mm"]
  expect labels([(0, 50)]) == ["allowed speed", "50 mm/s from 0 mm"]
}

test "a long table is sampled from end to end, and the key says so" {
  shown = labels(List.filled_by(1000, at => (at, at + 1)))
  expect shown[1..3] == ["20 of 1000 rows", "1000 mm/s from 999 mm"]
  expect shown[21..] == ["1 mm/s from 0 mm"]
}

// floor_map.tests expects the same colors on the map, for the same table.
test "the swatches have the map's colors" {
  key = draw(speed_table([(300, 100), (1000, 900)]), 10)
  expect [1, 2, 3, 4].map(line => key.hex_at(5, line * line_height + 5))
    == [0xb4_f0_b0, 0xf5_ad_3d, 0xbe_2a_2e, 0x7d_12_1e]
}

test "any table has a key" (distance: speeds.Distance, speed: speeds.Speed, scale: Length) {
  expect draw(speed_table([(distance, speed)]), scale).height >= 9 * line_height
}
