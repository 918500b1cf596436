// Which plans and tables the command rejects, and what it says.
import server/scenarios { CommandResult, run_command, write_file }
import ./fixtures { circle, polygon }
import ./geometry { Shape }
import ./main { expect_refusal, expect_report, with_tool }
import ./sketches {
  Sketch, bare_cell, beam_cell, bow_tie, header, one_row, open_cell, two_rows, watched_cell,
}

test "a rejected table or plan exits with 1, and saves nothing" with scenarios {
  with_tool(bare_cell.json(), one_row, () => {
    write_file("bad", "{header}500,300\n1000,250\n")
    expect_refusal(
      "plan bad -o map",
      1,
      "the table is rejected: 300 mm/s at 500 mm is higher than 250 mm/s at 1000 mm",
    )

    write_file("bad", header)
    expect_refusal("plan bad -o map", 1, "the table is rejected: it has no rows")

    write_file("bad", [u8(0xff)])
    expect_refusal("plan bad -o map", 1, "the table is rejected: it isn't UTF-8")

    // No sketch can have a radius of 0.
    write_file(
      "bad",
      `{"floor": {"width": 20000, "depth": 2000}, "fences": [], "sensors": [], "robots": [{"circle": {"centre": [500, 500], "radius": 0}}]}`,
    )
    expect_refusal(
      "bad table -o map",
      1,
      `the plan is rejected: "robots[0].circle.radius": must be 1 to 1000000`,
    )
  })
}

test "a table with ditto marks is rejected, with the line of the first" with scenarios {
  with_tool(bare_cell.json(), one_row, () => {
    write_file("bad", "distance_mm,speed_mm_s,note\n300,100,ISO 13855\n500,250,\"\n1500,1000,\"\n")
    expect_refusal(
      each("plan bad --walk", "plan bad -o map --scale 100"),
      1,
      "the table is rejected: line 3: a quote isn't closed on its line, and a cell can't run over more than one",
    )
  })
}

test "a table may have other columns, and blank, unsorted or repeated rows" with scenarios {
  speeds = "speed_mm_s,note,distance_mm\r\n1000,far,1500\r\n\r\n250,near,500\r\n1000,again,1500\r\n"
  expect_report(watched_cell, speeds, 4, ["robots[0]: too near at (3950, 1500), 1000 mm", "FAIL"])
}

fn expect_rejected_reach(robots: [Shape], message: Str) {
  write_file("plan", Sketch { ..open_cell, robots }.json())
  expect_refusal("plan table -o map --scale 100", 1, "the plan is rejected: {message}")
}

test "a reach that crosses or touches itself is rejected, and the first is named" with scenarios {
  disc = circle(5200, 3400, 400)
  triangle = polygon([(4000, 500), (5000, 500), (4500, 1500)])
  flat = polygon([(1000, 1000), (2000, 1000), (3000, 1000)])
  pinched =
    polygon([(1000, 1000), (3000, 1000), (2000, 2000), (1000, 3000), (3000, 3000), (2000, 2000)])
  outer = [(1000, 1000), (3000, 1000), (3000, 3000), (1000, 3000), (1000, 1000)]
  inner = [(1500, 1500), (1500, 2500), (2500, 2500), (2500, 1500), (1500, 1500)]
  ring = polygon(copy outer[..] + inner)
  two_corners = polygon([(1000, 1000), (2000, 1000), (2000, 1000), (1000, 1000)])

  tangled = "its outline crosses or touches itself:"
  with_tool(open_cell.json(), one_row, () => {
    expect_rejected_reach(
      [disc, bow_tie, bow_tie],
      "\"robots[1]\": {tangled} the edge from (3000, 3000) to (1000, 1000) meets the edge from (3000, 1000) to (1000, 3000)",
    )
    expect_rejected_reach(
      [pinched],
      "\"robots[0]\": {tangled} the edge from (2000, 2000) to (1000, 1000) meets the edge from (2000, 2000) to (1000, 3000)",
    )
    expect_rejected_reach(
      [disc, triangle, flat],
      "\"robots[2]\": {tangled} the edge from (3000, 1000) to (1000, 1000) meets the edge from (1000, 1000) to (2000, 1000)",
    )
    expect_rejected_reach(
      [ring],
      "\"robots[0]\": {tangled} the edge from (1500, 1500) to (1000, 1000) meets the edge from (1000, 3000) to (1000, 1000)",
    )
    expect_rejected_reach(
      [two_corners, bow_tie],
      `"robots[0]": its outline needs at least three corners, not counting repeats`,
    )
  })
}

test "repeated corners, overlapping reaches and a tangled sensor are accepted" with scenarios {
  repeats = polygon([
    (1000, 1000),
    (2000, 1000),
    (3000, 1000),
    (3000, 2000),
    (3000, 2000),
    (2000, 2000),
    (2000, 3000),
    (1000, 3000),
    (1000, 1000),
  ])
  overlapping = polygon([(2500, 1500), (2500, 3500), (4000, 2500)])
  cell = each(
    Sketch { ..open_cell, robots: [repeats, overlapping] },
    Sketch { ..open_cell, sensors: [bow_tie] },
  )
  with_tool(cell.json(), one_row, () => {
    expect run_command("plan table -o map --scale 100") == CommandResult {}
  })
}

test "a bad box gets the plan rejected, with or without --walk" with scenarios {
  command = each("plan table --out map", "plan table --walk")
  upside_down = Sketch {
    ..beam_cell,
    accepted: ["[[1000,1000],[7000,5000]]", "[[1000,5000],[7000,1000]]"],
  }

  three_points = Sketch { ..beam_cell, accepted: ["[[1000,1000],[7000,1000],[7000,5000]]"] }
  negative = Sketch { ..beam_cell, accepted: ["[[0,0],[9,9],1202]", "[[0,0],[9,9],-1]"] }
  (cell, problem) = each(
    (upside_down, `"accepted[1]": needs its lowest x and y first, then its highest`),
    (three_points, `"accepted[0]": needs exactly two points, and then at most a distance`),
    (negative, `"accepted[1][2]": must be 0 to 1000000`),
  )
  with_tool(cell.json(), two_rows, () => {
    expect_refusal(command, 1, "the plan is rejected: {problem}")
  })
}
