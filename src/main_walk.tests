// What --walk reports of a plan that has no boxes.
import server/scenarios { CommandResult, run_command }
import ./fixtures { circle, polygon, rectangle }
import ./main { expect_report, with_tool }
import ./sketches {
  Sketch, beam_cell, door_cell, example_cell, five_rows, header, two_rows, watched_cell,
}

test "a robot that's watched and one that's caged pass" with scenarios {
  cell = Sketch {
    floor: (12000, 8000),
    robots: [circle(4000, 4000, 1000), rectangle(9200, 3200, 10800, 4800)],
    fences: [[(9000, 3000), (11000, 3000), (11000, 5000), (9000, 5000), (9000, 3000)]],
    sensors: [circle(4000, 4000, 2500)],
  }

  expect_report(cell, two_rows, 0, ["robots[0]: ok", "robots[1]: ok", "PASS"])
}

test "a beam that stops short of a post fails" with scenarios {
  cell = Sketch {
    ..beam_cell,
    robots: [circle(2500, 3000, 1000)],
    sensors: [rectangle(7010, 2400, 7030, 3400)],
  }

  expect_report(cell, two_rows, 4, ["robots[0]: too near at (3350, 3450), 0 mm", "FAIL"])
}

test "following a fence on hatched ground to its door fails" with scenarios {
  cell = Sketch {
    floor: (8000, 6000),
    robots: [rectangle(3500, 3600, 4500, 4600)],
    fences: [[(3500, 3000), (2000, 3000), (2000, 5500), (6000, 5500), (6000, 3000), (4500, 3000)]],
    sensors: [
      rectangle(2000, 3000, 6000, 5500),
      polygon([(3300, 3000), (4700, 3000), (7700, 1200), (300, 1200)]),
    ],
  }

  expect_report(cell, two_rows, 4, ["robots[0]: too near at (3200, 2950), 1000 mm", "FAIL"])
}

test "a gap of 100 mm lets me in, one of 99 doesn't, and a covered start counts" with scenarios {
  cell = Sketch {
    floor: (12000, 6000),
    robots: [circle(2000, 4500, 500), circle(6000, 4500, 500), circle(11000, 3000, 400)],
    fences: [
      [(1950, 2000), (500, 2000), (500, 5500), (3500, 5500), (3500, 2000), (2049, 2000)],
      [(5950, 2000), (4500, 2000), (4500, 5500), (7500, 5500), (7500, 2000), (6050, 2000)],
    ],
    sensors: [circle(11000, 3000, 2500)],
  }

  expect_report(cell, two_rows, 4, [
    "robots[0]: ok",
    "robots[1]: too near at (6000, 4000), 0 mm",
    "robots[2]: too near at (12000, 3000), 600 mm",
    "FAIL",
  ])
}

test "a fence on the floor's edge leaves starts in its doorway" with scenarios {
  cell = Sketch {
    floor: (8000, 6000),
    robots: [circle(2000, 1500, 1500)],
    fences: [[(3000, 0), (0, 0), (0, 6000), (8000, 6000), (8000, 0), (4000, 0)]],
    sensors: [rectangle(0, 0, 8000, 6000)],
  }

  expect_report(cell, two_rows, 4, ["robots[0]: too near at (3050, 0), 330 mm", "FAIL"])
}

test "the starts are in the last column that fits, however fine --scale is" with scenarios {
  cell = Sketch {
    floor: (12049, 4030),
    robots: [circle(11000, 2000, 400)],
    sensors: [rectangle(0, 0, 12049, 4030)],
  }

  with_tool(cell.json(), two_rows, () => {
    stdout = "robots[0]: too near at (12000, 2000), 600 mm\nFAIL\n"
    expect run_command("plan table --walk --scale 1") == CommandResult { exit_code: 4, stdout }
  })
}

test "if the highest speed starts at 0 mm, a sensor need only cover the reach" with scenarios {
  cell = Sketch { ..watched_cell, sensors: watched_cell.robots }
  expect_report(cell, "{header}0,250\n", 0, ["robots[0]: ok", "PASS"])
}

test "a hiding place behind a watched door is a warning" with scenarios {
  expect_report(door_cell, five_rows, 0, [
    "robots[0]: ok",
    "hiding place: (5250, 3050) to (8950, 6150), 850 mm from robots[0]",
    "WARN",
  ])
}

test "hiding places are listed nearest first" with scenarios {
  expect_report(example_cell, five_rows, 0, [
    "robots[0]: ok",
    "robots[1]: ok",
    "hiding place: (10250, 6450) to (10950, 7150), 1202 mm from robots[1]",
    "hiding place: (1050, 650) to (2800, 2150), 2675 mm from robots[0]",
    "hiding place: (9050, 650) to (10950, 1950), 3114 mm from robots[1]",
    "WARN",
  ])
}

test "a beam across the whole doorway leaves a hiding place in a reach" with scenarios {
  expect_report(beam_cell, two_rows, 0, [
    "robots[0]: ok",
    "robots[1]: ok",
    "hiding place: (1050, 1050) to (7000, 4950), 0 mm from robots[0]",
    "WARN",
  ])
}
