// These tests run the real main on a simulated machine. This file has those of the command line and
// of saving, and the helpers that the main_*.tests files share.
import server/scenarios {
  CommandResult, check_all_or_nothing, read_file, read_file_bytes, run_command, write_file,
}
import ./sketches { Sketch, bare_cell, header, one_row, two_rows, watched_cell }

// Runs the scene on a machine that has the files "plan" and "table", and an older "map".
pub fn with_tool(plan: Text, speeds: Str, scene: fn()) {
  files: [(Str, [u8])] = [("plan", plan), ("table", speeds), ("map", "an older map")]
  scenarios.run(main, autostart: false, files: files, scene)
}

// Expects a failure that leaves the older map alone.
pub fn expect_refusal(command: Str, exit_code: u8, message: Str) {
  expect run_command(command) == CommandResult { exit_code, stderr: "speedmap: {message}\n" }
  expect read_file("map") == "an older map"
}

// Expects --walk to print these lines, with a map or without, and to save the map whatever the
// verdict.
pub fn expect_report(cell: Sketch, speeds: Str, exit_code: u8, lines: [Str]) {
  expected = CommandResult { exit_code, stdout: "{lines.join("\n")}\n" }
  with_tool(cell.json(), speeds, () => {
    expect run_command("plan table --walk") == expected
    expect run_command("plan table --walk --out map --scale 200") == expected
    map = read_file_bytes("map") else []
    expect map.starts_with("P6\n")

    // Only a way, which only a failed check has, makes it differ from the map without --walk.
    expect run_command("plan table --out plain --scale 200") == CommandResult {}
    expect (map == (read_file_bytes("plain") else [])) == (exit_code == 0)
    expect map.contains([u8(0xff), 0, 0xff, 0xff, 0, 0xff]) == (exit_code == 4)

    // No box changes the map.
    if cell.accepted is not none {
      write_file("unboxed", Sketch { ..cell, accepted: none }.json())
      _ = run_command("unboxed table --walk --out unboxed_map --scale 200")
      expect read_file_bytes("unboxed_map") == map
    }
  })
}

test "a map is saved" with scenarios {
  with_tool(bare_cell.json(), one_row, () => {
    expect run_command("plan table --out map --scale 100") == CommandResult {}
    expect (read_file_bytes("map") else []).starts_with("P6\n")
  })
}

test "whatever fails, the file holds the old map or the whole new one" with scenarios {
  with_tool(bare_cell.json(), one_row, () => check_all_or_nothing("plan table -o map --scale 1000"))
}

test "a wrong command line exits with 2, and a failed save with 3" with scenarios {
  with_tool(bare_cell.json(), one_row, () => {
    expect_refusal("x table -o map", 2, `"x": no such file or folder`)
    expect_refusal("plan x -o map", 2, `"x": no such file or folder`)
    expect_refusal("plan table -o map --scale 1", 2, "--scale must be at least 2 for this floor")
    expect_refusal("plan table -o ./plan", 2, "--out names an input")
    expect_refusal("plan table -o table", 2, "--out names an input")
    expect_refusal(
      "plan table -o x/map --scale 100",
      3,
      `the map isn't saved: "x/map": no such file or folder`,
    )
  })
}

test "--out is needed without --walk, and --scale affects only the map" with scenarios {
  with_tool(bare_cell.json(), one_row, () => {
    expect_refusal("plan table", 2, "--out is needed (see --help)")
    expect run_command("plan table --walk --scale 1")
      == CommandResult { exit_code: 4, stdout: "robots[0]: too near at (400, 500), 0 mm\nFAIL\n" }
  })
}

test "a run that's refused, or can't save its map, prints no report" with scenarios {
  with_tool(bare_cell.json(), one_row, () => {
    write_file("bad", header)
    expect_refusal("plan bad --walk", 1, "the table is rejected: it has no rows")
    expect_refusal("plan table --walk -o table", 2, "--out names an input")
    expect_refusal(
      "plan table --walk -o map --scale 1",
      2,
      "--scale must be at least 2 for this floor",
    )
    expect_refusal(
      "plan table --walk -o x/map --scale 100",
      3,
      `the map isn't saved: "x/map": no such file or folder`,
    )
  })
}

test "a failed check whose map isn't saved leaves the inputs as they were" with scenarios {
  with_tool(watched_cell.json(), two_rows, () => {
    expect_refusal("plan table --walk --out table", 2, "--out names an input")
    expect_refusal(
      "plan table --walk --out missing/map.ppm --scale 50",
      3,
      `the map isn't saved: "missing/map.ppm": no such file or folder`,
    )
    expect read_file("plan") == watched_cell.json()
    expect read_file("table") == two_rows
    expect read_file_bytes("missing/map.ppm") is none
  })
}
