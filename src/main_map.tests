// What the saved map shows.
import server/scenarios { CommandResult, read_file_bytes, run_command }
import ./main { with_tool }
import ./model { Cell }

// Draws the cell from its two files, and compares the saved picture's floor with the model.
fn expect_model_map(cell: Cell) {
  with_tool(cell.plan_file(), cell.table_file(), () => {
    expect run_command("plan table --out map --scale {model.scale}") == CommandResult {}

    file = read_file_bytes("map") else []
    [_, width_text, height_text, ..] =
      file.first_items(20).words().list() else panic("a PPM has a size")
    (width, height) = (width_text.to_int() else 0, height_text.to_int() else 0)
    header_size = "P6\n{width} {height}\n255\n".size
    expect file.size == header_size + 3 * width * height

    // The floor's top left is 110 pixels across the picture, and 40 down.
    for row in 0..model.rows {
      for column in 0..model.columns {
        expected = cell.color_at(column, row) else continue
        at = header_size + 3 * ((40 + row) * width + 110 + column)
        color = (Int(file[at]) << 16) | (Int(file[at + 1]) << 8) | Int(file[at + 2])
        expect (column, row, color.hex(6)) == (column, row, expected.hex(6))
      }
    }
  })
}

test "the saved picture shows every robot, fence and sensor of the plan" with scenarios {
  expect_model_map(Cell {
    robots: [:disc(2, 3, 1), :box(1, 7, 2, 1), :disc(17, 11, 2)],
    walls: [:at_y(10), :at_x(15)],
    sensors: [:box(0, 0, 6, 6), :disc(11, 4, 5), :box(14, 8, 3, 3)],
    band_widths: [1, 2, 4],
    rises: [:usual, :usual, :usual],
  })
}

test "a sensor's line stays off blind ground where it runs along a reach's" with scenarios {
  expect_model_map(Cell {
    robots: [:box(0, 0, 1, 1)],
    walls: [],
    sensors: [:box(0, 0, 1, 2)],
    band_widths: [1, 1, 1],
    rises: [:flat, :slight, :huge],
  })
}

test "the saved picture of any simple cell matches the model" (cell: Cell) with scenarios {
  expect_model_map(cell)
}
