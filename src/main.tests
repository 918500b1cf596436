// These tests run the real main on a simulated machine.
import server/scenarios {
  CommandResult, check_all_or_nothing, read_file, read_file_bytes, run_command, write_file,
}
import ./fixtures { circle, polygon, rectangle }
import ./geometry { Shape }
import ./model { Cell }
import ./sketches {
  Sketch, bare_cell, beam_cell, bow_tie, door_cell, edge_fenced_cell, example_cell, five_rows,
  header, one_row, open_cell, two_rows, wide_cell,
}

// Runs the scene on a machine that has the files "plan" and "table", and an older "map".
fn with_tool(plan: Text, speeds: Str, scene: fn()) {
  files: [(Str, [u8])] = [("plan", plan), ("table", speeds), ("map", "an older map")]
  scenarios.run(main, autostart: false, files: files, scene)
}

// Expects a failure that leaves the older map alone.
fn expect_refusal(command: Str, exit_code: u8, message: Str) {
  expect run_command(command) == CommandResult { exit_code, stderr: "speedmap: {message}\n" }
  expect read_file("map") == "an older map"
}

test "a map is saved" with scenarios {
  with_tool(bare_cell.json(), one_row, () => {
    expect run_command("plan table --out map --scale 100") == CommandResult {}
    expect (read_file_bytes("map") else []).starts_with("P6\n")
  })
}

// Draws the cell from its two files, and compares the saved picture's floor with the model.
fn expect_model_map(cell: Cell) {
  with_tool(cell.plan_file(), cell.table_file(), () => {
    expect run_command("plan table --out map --scale {model.scale}") == CommandResult {}

    file = read_file_bytes("map") else []
    [_, width_text, height_text, ..] =
      file.first_items(20).words().list() else panic("a PPM has a size")
    (width, height) = (width_text.to_int() else 0, height_text.to_int() else 0)
    header_size = "P6\n{width} {height}\n255\n".size
    expect file.size == header_size + 3 * width * height

    // The floor's top left is 110 pixels across the picture, and 40 down.
    for row in 0..model.rows {
      for column in 0..model.columns {
        expected = cell.color_at(column, row) else continue
        at = header_size + 3 * ((40 + row) * width + 110 + column)
        color = (Int(file[at]) << 16) | (Int(file[at + 1]) << 8) | Int(file[at + 2])
        expect (column, row, color.hex(6)) == (column, row, expected.hex(6))
      }
    }
  })
}

test "the saved picture shows every robot, fence and sensor of the plan" with scenarios {
  expect_model_map(Cell {
    robots: [:disc(2, 3, 1), :box(1, 7, 2, 1), :disc(17, 11, 2)],
    walls: [:at_y(10), :at_x(15)],
    sensors: [:box(0, 0, 6, 6), :disc(11, 4, 5), :box(14, 8, 3, 3)],
    band_widths: [1, 2, 4],
    rises: [:usual, :usual, :usual],
  })
}

test "a sensor's line stays off blind ground where it runs along a reach's" with scenarios {
  expect_model_map(Cell {
    robots: [:box(0, 0, 1, 1)],
    walls: [],
    sensors: [:box(0, 0, 1, 2)],
    band_widths: [1, 1, 1],
    rises: [:flat, :slight, :huge],
  })
}

test "the saved picture of any simple cell matches the model" (cell: Cell) with scenarios {
  expect_model_map(cell)
}

test "a rejected table or plan exits with 1, and saves nothing" with scenarios {
  with_tool(bare_cell.json(), one_row, () => {
    write_file("bad", "{header}500,300\n1000,250\n")
    expect_refusal(
      "plan bad -o map",
      1,
      "the table is rejected: 300 mm/s at 500 mm is higher than 250 mm/s at 1000 mm",
    )

    write_file("bad", header)
    expect_refusal("plan bad -o map", 1, "the table is rejected: it has no rows")

    write_file("bad", [u8(0xff)])
    expect_refusal("plan bad -o map", 1, "the table is rejected: it isn't UTF-8")

    // No sketch can have a radius of 0.
    write_file(
      "bad",
      `{"floor": {"width": 20000, "depth": 2000}, "fences": [], "sensors": [], "robots": [{"circle": {"centre": [500, 500], "radius": 0}}]}`,
    )
    expect_refusal(
      "bad table -o map",
      1,
      `the plan is rejected: "robots[0].circle.radius": must be 1 to 1000000`,
    )
  })
}

test "a table with ditto marks is rejected, with the line of the first" with scenarios {
  with_tool(bare_cell.json(), one_row, () => {
    write_file("bad", "distance_mm,speed_mm_s,note\n300,100,ISO 13855\n500,250,\"\n1500,1000,\"\n")
    expect_refusal(
      each("plan bad --walk", "plan bad -o map --scale 100"),
      1,
      "the table is rejected: line 3: a quote isn't closed on its line, and a cell can't run over more than one",
    )
  })
}

test "a wrong command line exits with 2, and a failed save with 3" with scenarios {
  with_tool(bare_cell.json(), one_row, () => {
    expect_refusal("x table -o map", 2, `"x": no such file or folder`)
    expect_refusal("plan x -o map", 2, `"x": no such file or folder`)
    expect_refusal("plan table -o map --scale 1", 2, "--scale must be at least 2 for this floor")
    expect_refusal("plan table -o ./plan", 2, "--out names an input")
    expect_refusal("plan table -o table", 2, "--out names an input")
    expect_refusal(
      "plan table -o x/map --scale 100",
      3,
      `the map isn't saved: "x/map": no such file or folder`,
    )
  })
}

test "whatever fails, the file holds the old map or the whole new one" with scenarios {
  with_tool(bare_cell.json(), one_row, () => check_all_or_nothing("plan table -o map --scale 1000"))
}

fn expect_rejected_reach(robots: [Shape], message: Str) {
  write_file("plan", Sketch { ..open_cell, robots }.json())
  expect_refusal("plan table -o map --scale 100", 1, "the plan is rejected: {message}")
}

test "a reach that crosses or touches itself is rejected, and the first is named" with scenarios {
  disc = circle(5200, 3400, 400)
  triangle = polygon([(4000, 500), (5000, 500), (4500, 1500)])
  flat = polygon([(1000, 1000), (2000, 1000), (3000, 1000)])
  pinched =
    polygon([(1000, 1000), (3000, 1000), (2000, 2000), (1000, 3000), (3000, 3000), (2000, 2000)])
  outer = [(1000, 1000), (3000, 1000), (3000, 3000), (1000, 3000), (1000, 1000)]
  inner = [(1500, 1500), (1500, 2500), (2500, 2500), (2500, 1500), (1500, 1500)]
  ring = polygon(copy outer[..] + inner)
  two_corners = polygon([(1000, 1000), (2000, 1000), (2000, 1000), (1000, 1000)])

  tangled = "its outline crosses or touches itself:"
  with_tool(open_cell.json(), one_row, () => {
    expect_rejected_reach(
      [disc, bow_tie, bow_tie],
      "\"robots[1]\": {tangled} the edge from (3000, 3000) to (1000, 1000) meets the edge from (3000, 1000) to (1000, 3000)",
    )
    expect_rejected_reach(
      [pinched],
      "\"robots[0]\": {tangled} the edge from (2000, 2000) to (1000, 1000) meets the edge from (2000, 2000) to (1000, 3000)",
    )
    expect_rejected_reach(
      [disc, triangle, flat],
      "\"robots[2]\": {tangled} the edge from (3000, 1000) to (1000, 1000) meets the edge from (1000, 1000) to (2000, 1000)",
    )
    expect_rejected_reach(
      [ring],
      "\"robots[0]\": {tangled} the edge from (1500, 1500) to (1000, 1000) meets the edge from (1000, 3000) to (1000, 1000)",
    )
    expect_rejected_reach(
      [two_corners, bow_tie],
      `"robots[0]": its outline needs at least three corners, not counting repeats`,
    )
  })
}

test "repeated corners, overlapping reaches and a tangled sensor are accepted" with scenarios {
  repeats = polygon([
    (1000, 1000),
    (2000, 1000),
    (3000, 1000),
    (3000, 2000),
    (3000, 2000),
    (2000, 2000),
    (2000, 3000),
    (1000, 3000),
    (1000, 1000),
  ])
  overlapping = polygon([(2500, 1500), (2500, 3500), (4000, 2500)])
  cell = each(
    Sketch { ..open_cell, robots: [repeats, overlapping] },
    Sketch { ..open_cell, sensors: [bow_tie] },
  )
  with_tool(cell.json(), one_row, () => {
    expect run_command("plan table -o map --scale 100") == CommandResult {}
  })
}

// Expects --walk to print these lines, with a map or without, and to save the map whatever the
// verdict.
fn expect_report(cell: Sketch, speeds: Str, exit_code: u8, lines: [Str]) {
  expected = CommandResult { exit_code, stdout: "{lines.join("\n")}\n" }
  with_tool(cell.json(), speeds, () => {
    expect run_command("plan table --walk") == expected
    expect run_command("plan table --walk --out map --scale 200") == expected
    map = read_file_bytes("map") else []
    expect map.starts_with("P6\n")

    // Only a way, which only a failed check has, makes it differ from the map without --walk.
    expect run_command("plan table --out plain --scale 200") == CommandResult {}
    expect (map == (read_file_bytes("plain") else [])) == (exit_code == 0)
    expect map.contains([u8(0xff), 0, 0xff, 0xff, 0, 0xff]) == (exit_code == 4)

    // No box changes the map.
    if cell.accepted is not none {
      write_file("unboxed", Sketch { ..cell, accepted: none }.json())
      _ = run_command("unboxed table --walk --out unboxed_map --scale 200")
      expect read_file_bytes("unboxed_map") == map
    }
  })
}

test "a robot that's watched and one that's caged pass" with scenarios {
  cell = Sketch {
    floor: (12000, 8000),
    robots: [circle(4000, 4000, 1000), rectangle(9200, 3200, 10800, 4800)],
    fences: [[(9000, 3000), (11000, 3000), (11000, 5000), (9000, 5000), (9000, 3000)]],
    sensors: [circle(4000, 4000, 2500)],
  }

  expect_report(cell, two_rows, 0, ["robots[0]: ok", "robots[1]: ok", "PASS"])
}

test "a hiding place behind a watched door is a warning" with scenarios {
  expect_report(door_cell, five_rows, 0, [
    "robots[0]: ok",
    "hiding place: (5250, 3050) to (8950, 6150), 850 mm from robots[0]",
    "WARN",
  ])
}

test "hiding places are listed nearest first" with scenarios {
  expect_report(example_cell, five_rows, 0, [
    "robots[0]: ok",
    "robots[1]: ok",
    "hiding place: (10250, 6450) to (10950, 7150), 1202 mm from robots[1]",
    "hiding place: (1050, 650) to (2800, 2150), 2675 mm from robots[0]",
    "hiding place: (9050, 650) to (10950, 1950), 3114 mm from robots[1]",
    "WARN",
  ])
}

test "a beam across the whole doorway leaves a hiding place in a reach" with scenarios {
  expect_report(beam_cell, two_rows, 0, [
    "robots[0]: ok",
    "robots[1]: ok",
    "hiding place: (1050, 1050) to (7000, 4950), 0 mm from robots[0]",
    "WARN",
  ])
}

test "a beam that stops short of a post fails" with scenarios {
  cell = Sketch {
    ..beam_cell,
    robots: [circle(2500, 3000, 1000)],
    sensors: [rectangle(7010, 2400, 7030, 3400)],
  }

  expect_report(cell, two_rows, 4, ["robots[0]: too near at (3350, 3450), 0 mm", "FAIL"])
}

test "following a fence on hatched ground to its door fails" with scenarios {
  cell = Sketch {
    floor: (8000, 6000),
    robots: [rectangle(3500, 3600, 4500, 4600)],
    fences: [[(3500, 3000), (2000, 3000), (2000, 5500), (6000, 5500), (6000, 3000), (4500, 3000)]],
    sensors: [
      rectangle(2000, 3000, 6000, 5500),
      polygon([(3300, 3000), (4700, 3000), (7700, 1200), (300, 1200)]),
    ],
  }

  expect_report(cell, two_rows, 4, ["robots[0]: too near at (3200, 2950), 1000 mm", "FAIL"])
}

test "a gap of 100 mm lets me in, one of 99 doesn't, and a covered start counts" with scenarios {
  cell = Sketch {
    floor: (12000, 6000),
    robots: [circle(2000, 4500, 500), circle(6000, 4500, 500), circle(11000, 3000, 400)],
    fences: [
      [(1950, 2000), (500, 2000), (500, 5500), (3500, 5500), (3500, 2000), (2049, 2000)],
      [(5950, 2000), (4500, 2000), (4500, 5500), (7500, 5500), (7500, 2000), (6050, 2000)],
    ],
    sensors: [circle(11000, 3000, 2500)],
  }

  expect_report(cell, two_rows, 4, [
    "robots[0]: ok",
    "robots[1]: too near at (6000, 4000), 0 mm",
    "robots[2]: too near at (12000, 3000), 600 mm",
    "FAIL",
  ])
}

test "only --walk refuses a floor over 200,000 mm" with scenarios {
  cell = Sketch { floor: (6000, 200_001), robots: [circle(2500, 3000, 1000)] }
  with_tool(cell.json(), two_rows, () => {
    message = "--walk needs a floor of at most 200000 mm each way"
    expect_refusal("plan table --walk", 2, message)
    expect_refusal("plan table --walk -o map", 2, message)
    expect run_command("plan table -o map --scale 5000") == CommandResult {}
  })
}

const through_edge = circle(1100, 3000, 1500)
const touching_edge = circle(1500, 3000, 1500)
const off_floor = circle(40000, 3000, 500)

fn expect_off_floor(robot: Int) {
  message = "--walk needs the floor to hold every reach, but robots[{robot}] goes beyond its edge"
  expect_refusal("plan table --walk", 2, message)
  expect_refusal("plan table --walk -o map", 2, message)
}

test "only --walk refuses a reach that leaves the floor, and it names the first" with scenarios {
  with_tool(Sketch { ..edge_fenced_cell, robots: [through_edge] }.json(), two_rows, () => {
    expect_off_floor(0)

    just_over = polygon([(5000, 5000), (6000, 5000), (5500, 6001)])
    write_file(
      "plan",
      Sketch { ..edge_fenced_cell, robots: [touching_edge, just_over, off_floor] }.json(),
    )
    expect_off_floor(1)

    write_file("plan", Sketch { ..edge_fenced_cell, robots: [through_edge, off_floor] }.json())
    expect run_command("plan table -o map --scale 200") == CommandResult {}
    expect (read_file_bytes("map") else []).starts_with("P6\n")
  })
}

test "a reach may touch the floor's edge" with scenarios {
  cell = Sketch { ..edge_fenced_cell, robots: [touching_edge, rectangle(0, 0, 8000, 6000)] }
  expect_report(cell, two_rows, 0, ["robots[0]: ok", "robots[1]: ok", "PASS"])
}

test "a reach off the floor comes after the floor's size, and before a FAIL" with scenarios {
  unguarded = Sketch { ..open_cell, robots: open_cell.robots + [off_floor], sensors: [bow_tie] }
  too_wide = Sketch {
    floor: (200_001, 6000),
    robots: [through_edge],
    fences: [[(0, 0), (200_001, 0), (200_001, 6000), (0, 6000), (0, 0)]],
  }

  with_tool(unguarded.json(), one_row, () => {
    expect_off_floor(1)

    write_file("plan", too_wide.json())
    expect_refusal("plan table --walk", 2, "--walk needs a floor of at most 200000 mm each way")
  })
}

test "a run that's refused, or can't save its map, prints no report" with scenarios {
  with_tool(bare_cell.json(), one_row, () => {
    write_file("bad", header)
    expect_refusal("plan bad --walk", 1, "the table is rejected: it has no rows")
    expect_refusal("plan table --walk -o table", 2, "--out names an input")
    expect_refusal(
      "plan table --walk -o map --scale 1",
      2,
      "--scale must be at least 2 for this floor",
    )
    expect_refusal(
      "plan table --walk -o x/map --scale 100",
      3,
      `the map isn't saved: "x/map": no such file or folder`,
    )
  })
}

test "--out is needed without --walk, and --scale affects only the map" with scenarios {
  with_tool(bare_cell.json(), one_row, () => {
    expect_refusal("plan table", 2, "--out is needed (see --help)")
    expect run_command("plan table --walk --scale 1")
      == CommandResult { exit_code: 4, stdout: "robots[0]: too near at (400, 500), 0 mm\nFAIL\n" }
  })
}

test "a bad box gets the plan rejected, with or without --walk" with scenarios {
  command = each("plan table --out map", "plan table --walk")
  upside_down = Sketch {
    ..beam_cell,
    accepted: ["[[1000,1000],[7000,5000]]", "[[1000,5000],[7000,1000]]"],
  }

  three_points = Sketch { ..beam_cell, accepted: ["[[1000,1000],[7000,1000],[7000,5000]]"] }
  negative = Sketch { ..beam_cell, accepted: ["[[0,0],[9,9],1202]", "[[0,0],[9,9],-1]"] }
  (cell, problem) = each(
    (upside_down, `"accepted[1]": needs its lowest x and y first, then its highest`),
    (three_points, `"accepted[0]": needs exactly two points, and then at most a distance`),
    (negative, `"accepted[1][2]": must be 0 to 1000000`),
  )
  with_tool(cell.json(), two_rows, () => {
    expect_refusal(command, 1, "the plan is rejected: {problem}")
  })
}

test "with every hiding place accepted, the verdict is PASS" with scenarios {
  cell = Sketch {
    ..example_cell,
    accepted: [
      "[[1050,650],[2800,2150]]", "[[9000,600],[11000,2000]]", "[[10250,6450],[10950,7150]]",
    ],
  }

  expect_report(cell, five_rows, 0, [
    "robots[0]: ok",
    "robots[1]: ok",
    "hiding place: (10250, 6450) to (10950, 7150), 1202 mm from robots[1] (accepted)",
    "hiding place: (1050, 650) to (2800, 2150), 2675 mm from robots[0] (accepted)",
    "hiding place: (9050, 650) to (10950, 1950), 3114 mm from robots[1] (accepted)",
    "PASS",
  ])
}

test "one box may accept two findings, and the one that's left is a warning" with scenarios {
  cell = Sketch {
    ..example_cell,
    accepted: ["[[-500,-500],[12500,2150]]", "[[5000,5000],[5000,6000]]"],
  }

  expect_report(cell, five_rows, 0, [
    "robots[0]: ok",
    "robots[1]: ok",
    "hiding place: (10250, 6450) to (10950, 7150), 1202 mm from robots[1]",
    "hiding place: (1050, 650) to (2800, 2150), 2675 mm from robots[0] (accepted)",
    "hiding place: (9050, 650) to (10950, 1950), 3114 mm from robots[1] (accepted)",
    "WARN",
  ])
}

test "a box that's a millimetre short accepts nothing, and two don't add up" with scenarios {
  cell = Sketch {
    ..example_cell,
    accepted: [
      "[[10250,6450],[10950,7149]]", "[[1000,600],[2000,2200]]", "[[1900,600],[2900,2200]]",
      "[[9051,650],[10950,1950]]",
    ],
  }

  expect_report(cell, five_rows, 0, [
    "robots[0]: ok",
    "robots[1]: ok",
    "hiding place: (10250, 6450) to (10950, 7150), 1202 mm from robots[1]",
    "hiding place: (1050, 650) to (2800, 2150), 2675 mm from robots[0]",
    "hiding place: (9050, 650) to (10950, 1950), 3114 mm from robots[1]",
    "WARN",
  ])
}

test "a finding in two boxes is marked once" with scenarios {
  box = "[[1000,1000],[7000,5000],0]"
  expect_report(Sketch { ..beam_cell, accepted: [box, box] }, two_rows, 0, [
    "robots[0]: ok",
    "robots[1]: ok",
    "hiding place: (1050, 1050) to (7000, 4950), 0 mm from robots[0] (accepted)",
    "PASS",
  ])
}

test "a box with no distance accepts nothing at 0 mm, whatever the table" with scenarios {
  box = "[[1000,1000],[7000,5000]]"
  cell = Sketch { ..beam_cell, accepted: [box, box] }
  expect_report(cell, each(two_rows, "{header}0,250\n"), 0, [
    "robots[0]: ok",
    "robots[1]: ok",
    "hiding place: (1050, 1050) to (7000, 4950), 0 mm from robots[0]",
    "WARN",
  ])
}

test "one box has to allow the distance too, or with none the table has to" with scenarios {
  cell = Sketch {
    ..example_cell,
    accepted: [
      "[[10250,6450],[10950,7150]]", "[[1050,650],[2800,2150],2675]",
      "[[9050,650],[10950,1950],3115]", "[[9051,650],[10950,1950],0]",
    ],
  }

  (first_rows, mark) = each(("1203,600", ""), ("0,0\n1203,600", ""), ("1202,600", " (accepted)"))
  speeds = "{header}{first_rows}\n1900,1000\n2800,1600\n"
  expect_report(cell, speeds, 0, [
    "robots[0]: ok",
    "robots[1]: ok",
    "hiding place: (10250, 6450) to (10950, 7150), 1202 mm from robots[1]{mark}",
    "hiding place: (1050, 650) to (2800, 2150), 2675 mm from robots[0] (accepted)",
    "hiding place: (9050, 650) to (10950, 1950), 3114 mm from robots[1]",
    "WARN",
  ])
}

test "a box stops accepting a hiding place once a robot is put in it" with scenarios {
  cell = Sketch {
    ..example_cell,
    robots: example_cell.robots + [circle(10600, 6800, 300)],
    accepted: [
      "[[10250,6450],[10950,7150]]", "[[1050,650],[2800,2150]]", "[[9050,650],[10950,1950]]",
    ],
  }

  expect_report(cell, five_rows, 0, [
    "robots[0]: ok",
    "robots[1]: ok",
    "robots[2]: ok",
    "hiding place: (10250, 6450) to (10950, 7150), 0 mm from robots[2]",
    "hiding place: (1050, 650) to (2800, 2150), 2675 mm from robots[0] (accepted)",
    "hiding place: (9050, 650) to (10950, 1950), 3114 mm from robots[1] (accepted)",
    "WARN",
  ])
}

test "an empty list of boxes changes nothing" with scenarios {
  expect_report(Sketch { ..door_cell, accepted: [] }, five_rows, 0, [
    "robots[0]: ok",
    "hiding place: (5250, 3050) to (8950, 6150), 850 mm from robots[0]",
    "WARN",
  ])
}

test "a robot that's too near outside every box fails" with scenarios {
  expect_report(Sketch { ..wide_cell, accepted: ["[[1000,1000],[7000,5000]]"] }, two_rows, 4, [
    "robots[0]: ok",
    "robots[1]: ok",
    "robots[2]: too near at (12100, 2100), 1021 mm",
    "hiding place: (1050, 1050) to (7000, 4950), 0 mm from robots[0]",
    "FAIL",
  ])
}

// A robot's line gives only the nearest place, so a box round that can't vouch for the others.
test "a box round a place that's too near doesn't mark its line, and it fails" with scenarios {
  box = each("[[12100,2100],[12100,2100]]", "[[0,0],[13000,6000]]", "[[0,0],[13000,6000],0]")
  cell = Sketch { ..wide_cell, accepted: ["[[1000,1000],[7000,5000],0]", box] }
  expect_report(cell, two_rows, 4, [
    "robots[0]: ok",
    "robots[1]: ok",
    "robots[2]: too near at (12100, 2100), 1021 mm",
    "hiding place: (1050, 1050) to (7000, 4950), 0 mm from robots[0] (accepted)",
    "FAIL",
  ])
}
