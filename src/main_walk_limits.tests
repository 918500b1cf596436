// The plans that only --walk refuses.
import server/scenarios { CommandResult, read_file_bytes, run_command, write_file }
import ./fixtures { circle, polygon, rectangle }
import ./main { expect_refusal, expect_report, with_tool }
import ./sketches { Sketch, bow_tie, edge_fenced_cell, header, one_row, open_cell, two_rows }

test "only --walk refuses a floor over 200,000 mm" with scenarios {
  cell = Sketch { floor: (6000, 200_001), robots: [circle(2500, 3000, 1000)] }
  with_tool(cell.json(), two_rows, () => {
    message = "--walk needs a floor of at most 200000 mm each way"
    expect_refusal("plan table --walk", 2, message)
    expect_refusal("plan table --walk -o map", 2, message)
    expect run_command("plan table -o map --scale 5000") == CommandResult {}
  })
}

test "a rejected table is reported ahead of the floor's size" with scenarios {
  cell = Sketch { floor: (200_001, 6000), robots: [circle(4000, 3000, 500)] }
  with_tool(cell.json(), "{header}500,250\n500,300\n", () => {
    message = "the table is rejected: 500 mm has two speeds, 250 and 300 mm/s"
    expect_refusal("plan table --walk", 1, message)
  })
}

const through_edge = circle(1100, 3000, 1500)
const touching_edge = circle(1500, 3000, 1500)
const off_floor = circle(40000, 3000, 500)

fn expect_off_floor(robot: Int) {
  message = "--walk needs the floor to hold every reach, but robots[{robot}] goes beyond its edge"
  expect_refusal("plan table --walk", 2, message)
  expect_refusal("plan table --walk -o map", 2, message)
}

test "only --walk refuses a reach that leaves the floor, and it names the first" with scenarios {
  with_tool(Sketch { ..edge_fenced_cell, robots: [through_edge] }.json(), two_rows, () => {
    expect_off_floor(0)

    just_over = polygon([(5000, 5000), (6000, 5000), (5500, 6001)])
    write_file(
      "plan",
      Sketch { ..edge_fenced_cell, robots: [touching_edge, just_over, off_floor] }.json(),
    )
    expect_off_floor(1)

    write_file("plan", Sketch { ..edge_fenced_cell, robots: [through_edge, off_floor] }.json())
    expect run_command("plan table -o map --scale 200") == CommandResult {}
    expect (read_file_bytes("map") else []).starts_with("P6\n")
  })
}

test "a reach may touch the floor's edge" with scenarios {
  cell = Sketch { ..edge_fenced_cell, robots: [touching_edge, rectangle(0, 0, 8000, 6000)] }
  expect_report(cell, two_rows, 0, ["robots[0]: ok", "robots[1]: ok", "PASS"])
}

test "a reach off the floor comes after the floor's size, and before a FAIL" with scenarios {
  unguarded = Sketch { ..open_cell, robots: open_cell.robots + [off_floor], sensors: [bow_tie] }
  too_wide = Sketch {
    floor: (200_001, 6000),
    robots: [through_edge],
    fences: [[(0, 0), (200_001, 0), (200_001, 6000), (0, 6000), (0, 0)]],
  }

  with_tool(unguarded.json(), one_row, () => {
    expect_off_floor(1)

    write_file("plan", too_wide.json())
    expect_refusal("plan table --walk", 2, "--walk needs a floor of at most 200000 mm each way")
  })
}
