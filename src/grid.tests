test "the usual scale is a round number that fits a screen" {
  scales = [1, 1500, 1501, 7500, 12_000, 1_000_000].map(
    width => Grid(Floor { width, depth: 1 }, none).scale
  )
  expect scales == [1, 1, 2, 5, 10, 1000]
}

test "the origin is at the bottom left, and a pixel that overhangs stands for its part of the floor" {
  grid = Grid(Floor { width: 220, depth: 140 }, 100)
  expect (grid.columns, grid.rows) == (3, 2)
  expect grid.point_at(0, 1) == Point { x: 50, y: 50 }
  expect grid.point_at(2, 0) == Point { x: 210, y: 120 }
  expect grid.position_of(Point { x: 50, y: 50 }) == vec2(0.5, 1.5)
}

test "a scale is refused only if the map would be too large" {
  expect Grid(Floor { width: 10, depth: 20_000 }, 2).rows == max_pixels_across
  expect Grid(Floor { width: 10, depth: 20_001 }, 2) fails ScaleTooFine { finest: 3 }
}

test "the corner pixels stand for points on the floor" (floor: Floor, scale: Length?) {
  grid = Grid(floor, scale) catch _ {
    expect scale is not none
    return
  }

  point = grid.point_at(each(0, grid.columns - 1), each(0, grid.rows - 1))
  expect 0 <= point.x <= floor.width and 0 <= point.y <= floor.depth
}
