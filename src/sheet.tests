import ./fixtures { at, circle, shows, small_cell, speed_table }
import ./plan { Floor }

test "the sheet holds the whole map, with nothing drawn over it" {
  plan = small_cell([circle(500, 1000, 400)])
  speeds = speed_table([(300, 100), (1000, 900)])
  grid = Grid(plan.floor, each(7, 10, 5000))
  sheet = draw(plan, speeds, grid)
  map = floor_map.draw(plan, speeds, grid)
  for row in 0..map.height {
    for column in 0..map.width {
      expect sheet.hex_at(map_left + column, map_top + row) == map.hex_at(column, row)
    }
  }
}

test "the sheet holds the key for the map's table and scale" {
  plan = small_cell([circle(500, 1000, 400)])
  speeds = speed_table([(300, 100), (1000, 900)])
  grid = Grid(plan.floor, each(20, 500))
  legend = key.draw(speeds, grid.scale)
  expect shows(draw(plan, speeds, grid), legend, map_left + grid.columns + gap, map_top)
}

fn label(text: Str) -> Canvas {
  var canvas = Canvas(lettering.width_of(text), digit_height, palette.paper)
  lettering.write(edit canvas, text, 0, 0, palette.ink)
  canvas
}

test "each tick is labeled with its distance" {
  plan = small_cell([circle(500, 1000, 400)])
  sheet = draw(plan, speed_table([(0, 100)]), Grid(plan.floor, 20))
  expect shows(sheet, label("2000"), map_left + 100 - 24, map_top + 116)
  expect shows(sheet, label("4000"), map_left + 200 - 24, map_top + 116)
  expect shows(sheet, label("2000"), map_left - 64, map_top - 7)
  expect shows(sheet, label("0"), map_left - 28, map_top + 100 - 7)
}

test "ticks mark round distances from the bottom left" {
  var sheet = Canvas(600, 300, palette.paper)
  draw_axes(edit sheet, Grid(Floor { width: 4000, depth: 1500 }, 10))
  expect sheet.hex_at(map_left + each(0, 100, 400), map_top + 155) == 0x22_26_2d
  expect sheet.hex_at(map_left - 5, map_top + each(150, 50)) == 0x22_26_2d
  expect sheet.hex_at(map_left - 5, map_top + each(100, 0)) == 0xff_ff_ff
}

test "each way is magenta and ends in a whole ring, even at the floor's corner" {
  plan = small_cell([circle(500, 1000, 400)])
  speeds = speed_table([(300, 100), (1000, 900)])
  grid = Grid(plan.floor, 10)
  ways: List<List<Point>> = [[at(2000, 0), at(2000, 1000), at(1000, 1000)], [at(4000, 2000)]]
  (plain, sheet) = (draw(plan, speeds, grid), draw(plan, speeds, grid, ways))
  for (column, row) in [(200, 199), (200, 150), (150, 100), (101, 100)] {
    expect sheet.hex_at(map_left + column, map_top + row) == 0xff_00_ff
  }

  for (column, row) in [(100, 100), (400, 0)] {
    for (across, down) in [(9, 0), (-9, 0), (0, 9), (0, -9), (6, 6)] {
      expect sheet.hex_at(map_left + column + across, map_top + row + down) == 0xff_00_ff
    }
  }

  // A ring is hollow, and the start has none.
  for (column, row) in [(100, 95), (400, 0), (209, 199), (150, 104)] {
    expect sheet.hex_at(map_left + column, map_top + row)
      == plain.hex_at(map_left + column, map_top + row)
  }

  legend = key.draw(speeds, grid.scale, has_way: true)
  expect shows(sheet, legend, map_left + grid.columns + gap, map_top)
}
