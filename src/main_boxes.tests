// Which hiding places the boxes in a plan accept.
import server/scenarios
import ./fixtures { circle, polygon }
import ./main { expect_report }
import ./sketches {
  Sketch, beam_cell, door_cell, example_cell, five_rows, header, two_rows, wide_cell,
}

test "with every hiding place accepted, the verdict is PASS" with scenarios {
  cell = Sketch {
    ..example_cell,
    accepted: [
      "[[1050,650],[2800,2150]]", "[[9000,600],[11000,2000]]", "[[10250,6450],[10950,7150]]",
    ],
  }

  expect_report(cell, five_rows, 0, [
    "robots[0]: ok",
    "robots[1]: ok",
    "hiding place: (10250, 6450) to (10950, 7150), 1202 mm from robots[1] (accepted)",
    "hiding place: (1050, 650) to (2800, 2150), 2675 mm from robots[0] (accepted)",
    "hiding place: (9050, 650) to (10950, 1950), 3114 mm from robots[1] (accepted)",
    "PASS",
  ])
}

test "an empty list of boxes changes nothing" with scenarios {
  expect_report(Sketch { ..door_cell, accepted: [] }, five_rows, 0, [
    "robots[0]: ok",
    "hiding place: (5250, 3050) to (8950, 6150), 850 mm from robots[0]",
    "WARN",
  ])
}

test "one box may accept two findings, and the one that's left is a warning" with scenarios {
  cell = Sketch {
    ..example_cell,
    accepted: ["[[-500,-500],[12500,2150]]", "[[5000,5000],[5000,6000]]"],
  }

  expect_report(cell, five_rows, 0, [
    "robots[0]: ok",
    "robots[1]: ok",
    "hiding place: (10250, 6450) to (10950, 7150), 1202 mm from robots[1]",
    "hiding place: (1050, 650) to (2800, 2150), 2675 mm from robots[0] (accepted)",
    "hiding place: (9050, 650) to (10950, 1950), 3114 mm from robots[1] (accepted)",
    "WARN",
  ])
}

test "a finding in two boxes is marked once" with scenarios {
  box = "[[1000,1000],[7000,5000],0]"
  expect_report(Sketch { ..beam_cell, accepted: [box, box] }, two_rows, 0, [
    "robots[0]: ok",
    "robots[1]: ok",
    "hiding place: (1050, 1050) to (7000, 4950), 0 mm from robots[0] (accepted)",
    "PASS",
  ])
}

test "any one of the boxes that hold a hiding place may accept it" with scenarios {
  // The sensor's outline goes round the floor, and then the other way round a hole.
  outer: List<(Int, Int)> = [(0, 0), (8000, 0), (8000, 6000), (0, 6000), (0, 0)]
  hole = [(5000, 2000), (5000, 3000), (6000, 3000), (6000, 2000), (5000, 2000)]
  cell = Sketch {
    floor: (8000, 6000),
    robots: [circle(3000, 2500, 500)],
    sensors: [polygon(outer + hole)],
    accepted: ["[[5000,2000],[6000,3000],1551]", "[[4000,1000],[7000,4000],1550]"],
  }

  expect_report(cell, two_rows, 0, [
    "robots[0]: ok",
    "hiding place: (5050, 2050) to (5950, 2950), 1550 mm from robots[0] (accepted)",
    "PASS",
  ])
}

test "a box that's a millimetre short accepts nothing, and two don't add up" with scenarios {
  cell = Sketch {
    ..example_cell,
    accepted: [
      "[[10250,6450],[10950,7149]]", "[[1000,600],[2000,2200]]", "[[1900,600],[2900,2200]]",
      "[[9051,650],[10950,1950]]",
    ],
  }

  expect_report(cell, five_rows, 0, [
    "robots[0]: ok",
    "robots[1]: ok",
    "hiding place: (10250, 6450) to (10950, 7150), 1202 mm from robots[1]",
    "hiding place: (1050, 650) to (2800, 2150), 2675 mm from robots[0]",
    "hiding place: (9050, 650) to (10950, 1950), 3114 mm from robots[1]",
    "WARN",
  ])
}

test "a box with no distance accepts nothing at 0 mm, whatever the table" with scenarios {
  box = "[[1000,1000],[7000,5000]]"
  cell = Sketch { ..beam_cell, accepted: [box, box] }
  expect_report(cell, each(two_rows, "{header}0,250\n"), 0, [
    "robots[0]: ok",
    "robots[1]: ok",
    "hiding place: (1050, 1050) to (7000, 4950), 0 mm from robots[0]",
    "WARN",
  ])
}

test "one box has to allow the distance too, or with none the table has to" with scenarios {
  cell = Sketch {
    ..example_cell,
    accepted: [
      "[[10250,6450],[10950,7150]]", "[[1050,650],[2800,2150],2675]",
      "[[9050,650],[10950,1950],3115]", "[[9051,650],[10950,1950],0]",
    ],
  }

  (first_rows, mark) = each(("1203,600", ""), ("0,0\n1203,600", ""), ("1202,600", " (accepted)"))
  speeds = "{header}{first_rows}\n1900,1000\n2800,1600\n"
  expect_report(cell, speeds, 0, [
    "robots[0]: ok",
    "robots[1]: ok",
    "hiding place: (10250, 6450) to (10950, 7150), 1202 mm from robots[1]{mark}",
    "hiding place: (1050, 650) to (2800, 2150), 2675 mm from robots[0] (accepted)",
    "hiding place: (9050, 650) to (10950, 1950), 3114 mm from robots[1]",
    "WARN",
  ])
}

test "a box stops accepting a hiding place once a robot is put in it" with scenarios {
  cell = Sketch {
    ..example_cell,
    robots: example_cell.robots + [circle(10600, 6800, 300)],
    accepted: [
      "[[10250,6450],[10950,7150]]", "[[1050,650],[2800,2150]]", "[[9050,650],[10950,1950]]",
    ],
  }

  expect_report(cell, five_rows, 0, [
    "robots[0]: ok",
    "robots[1]: ok",
    "robots[2]: ok",
    "hiding place: (10250, 6450) to (10950, 7150), 0 mm from robots[2]",
    "hiding place: (1050, 650) to (2800, 2150), 2675 mm from robots[0] (accepted)",
    "hiding place: (9050, 650) to (10950, 1950), 3114 mm from robots[1] (accepted)",
    "WARN",
  ])
}

test "a robot that's too near outside every box fails" with scenarios {
  expect_report(Sketch { ..wide_cell, accepted: ["[[1000,1000],[7000,5000]]"] }, two_rows, 4, [
    "robots[0]: ok",
    "robots[1]: ok",
    "robots[2]: too near at (12100, 2100), 1021 mm",
    "hiding place: (1050, 1050) to (7000, 4950), 0 mm from robots[0]",
    "FAIL",
  ])
}

// A robot's line gives only the nearest place, so a box round that can't vouch for the others.
test "a box round a place that's too near doesn't mark its line, and it fails" with scenarios {
  box = each("[[12100,2100],[12100,2100]]", "[[0,0],[13000,6000]]", "[[0,0],[13000,6000],0]")
  cell = Sketch { ..wide_cell, accepted: ["[[1000,1000],[7000,5000],0]", box] }
  expect_report(cell, two_rows, 4, [
    "robots[0]: ok",
    "robots[1]: ok",
    "robots[2]: too near at (12100, 2100), 1021 mm",
    "hiding place: (1050, 1050) to (7000, 4950), 0 mm from robots[0] (accepted)",
    "FAIL",
  ])
}
