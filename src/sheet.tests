import ./fixtures { circle, small_cell, speed_table }
import ./plan { Floor }

test "the sheet holds the whole map, with nothing drawn over it" {
  plan = small_cell([circle(500, 1000, 400)])
  speeds = speed_table([(300, 100), (1000, 900)])
  grid = Grid(plan.floor, each(7, 10, 5000))
  sheet = draw(plan, speeds, grid)
  map = floor_map.draw(plan, speeds, grid)
  for row in 0..map.height {
    for column in 0..map.width {
      expect sheet.hex_at(map_left + column, map_top + row) == map.hex_at(column, row)
    }
  }
}

test "ticks mark round distances from the bottom left" {
  var sheet = Canvas(600, 300, palette.paper)
  draw_axes(edit sheet, Grid(Floor { width: 4000, depth: 1500 }, 10))
  expect sheet.hex_at(map_left + each(0, 100, 400), map_top + 155) == 0x22_26_2d
  expect sheet.hex_at(map_left - 5, map_top + each(150, 50)) == 0x22_26_2d
  expect sheet.hex_at(map_left - 5, map_top + each(100, 0)) == 0xff_ff_ff
}
