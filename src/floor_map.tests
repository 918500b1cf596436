import ./fixtures { circle, small_cell, speed_table }

// At 10 mm to a pixel, the reach ends at column 90 of row 100, and the fence is at column 300.
fn small_map() -> Canvas {
  plan = small_cell([circle(500, 1000, 400)])
  draw(plan, speed_table([(300, 100), (1000, 900)]), Grid(plan.floor, 10))
}

fn colors_in(map: Canvas, column: Int, row: Int) -> Set<Int> {
  Set.of(List.filled_by(144, at => map.hex_at(column + at % 12, row + at / 12)))
}

test "each band has its speed's color" {
  map = small_map()
  expect (map.width, map.height) == (400, 200)
  expect colors_in(map, 44, 94) == Set.of([0x7d_12_1e])
  expect colors_in(map, 99, 94) == Set.of([0xbe_2a_2e])
  expect colors_in(map, 150, 94) == Set.of([0xf5_ad_3d])
  expect colors_in(map, 250, 94) == Set.of([0xb4_f0_b0])
}

test "unseen ground is dotted red, and fenced-off ground is hatched" {
  map = small_map()
  expect colors_in(map, 250, 20).has_all(Set.of([0xbe_2a_2e, 0x4f_0a_14]))
  expect colors_in(map, 340, each(20, 94)).has_all(Set.of([0xd3_d6_db, 0x7b_82_8d]))
}

test "along a line out from the reach, contours cross at the breakpoints" {
  map = small_map()
  dark = List
    .filled_by(290, column => column)
    .filter(column => column > 95 and map.hex_at(column, 100) < 0x90_00_00)
  expect dark == [119, 120, 189, 190]
}

test "fences, sensors and reaches are outlined where the plan has them" {
  map = small_map()
  expect map.hex_at(each(299, 300), each(0, 199)) == 0x16_19_1f
  expect map.hex_at(250, each(49, 50)) == 0x14_55_d8
  expect map.hex_at(50, each(59, 60)) == 0x38_05_0c
}

test "a reach that's smaller than a pixel still shows" {
  plan = small_cell([circle(1000, 1000, 5)])
  map = draw(plan, speed_table([(0, 900)]), Grid(plan.floor, 100))
  expect map.hex_at(each(9, 10), each(9, 10)) == 0x38_05_0c
}
