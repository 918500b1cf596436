// speedmap PLAN TABLE --out MAP [--scale MM]
// speedmap PLAN TABLE --walk [--out MAP] [--scale MM]
import cli
import io
import system
import ./canvas { Canvas }
import ./geometry { Length }
import ./grid { Grid }
import ./ground { FloorTooLarge, max_floor_side }
import ./plan { Plan }
import ./report { ReachOffFloor, Report }
import ./sheet
import ./speeds { Table }

// Maps the highest robot speed permitted if a person stood at each point of a cell's floor.
data Options {
  plan: cli.File,    // the floor plan, in JSON
  speeds: cli.File,  // the speed table, in CSV with the columns distance_mm and speed_mm_s
  out: cli.File?,    // where to save the PPM map (required without --walk)
  scale: Length?,    // millimetres to a pixel (by default, a round number that suits a screen)
  walk: Bool,        // check whether a person can walk too near a robot unseen, and print a report
} where walk or out is not none, "--out is needed"

Options is cli.Cli {
  plan as "PLAN"
  speeds as "TABLE"
  out as "-o --out MAP"
  scale as "--scale MM"
}

table Problem | exit_code: u8 {
  rejected    | 1
  bad_usage   | 2
  not_saved   | 3
}

data Failure { problem: Problem, message: Text }

fn read_plan(path: Path) -> Plan {
  source = io.read(path) catch e { fail Failure { problem: :bad_usage, message: "{e}" } }
  Plan.from_json(source) catch e {
    fail Failure { problem: :rejected, message: "the plan is rejected: {e}" }
  }
}

fn read_table(path: Path) -> Table {
  source = io.read(path) catch e { fail Failure { problem: :bad_usage, message: "{e}" } }
  text = source.utf8()
    else fail Failure { problem: :rejected, message: "the table is rejected: it isn't UTF-8" }
  Table.from_csv(text) catch e {
    fail Failure { problem: :rejected, message: "the table is rejected: {e}" }
  }
}

fn refuse_to_overwrite(input: Path, out: Path) {
  is_input = io.is_same_file(input, out) catch e {
    fail Failure { problem: :not_saved, message: "the map isn't saved: {e}" }
  }

  if is_input {
    fail Failure { problem: :bad_usage, message: "--out names an input" }
  }
}

fn check_walks(plan: Plan, speeds: Table) -> Report {
  Report(plan, speeds) catch e {
    need = match e {
      FloorTooLarge(_) => "a floor of at most {max_floor_side} mm each way"
      ReachOffFloor(off) =>
        "the floor to hold every reach, but robots[{off.robot}] goes beyond its edge"
    }

    fail Failure { problem: :bad_usage, message: "--walk needs {need}" }
  }
}

// Returns the exit code.
fn run(options: Options) -> u8 {
  // What's drawn is the plan and the table just as they were read, over the plan's own floor.
  claim before sheet.draw(drawn_plan, drawn_speeds, drawn_grid, _) {
    (last Plan.from_json returned read and identical(read, drawn_plan))
      and (last Table.from_csv returned rows and identical(rows, drawn_speeds))
      and drawn_grid.floor == drawn_plan.floor
  }

  // What's written is that drawing.
  claim before Canvas.write_ppm(written, _) {
    last sheet.draw returned drawn and identical(drawn, written)
  }

  // It never reports success with an older map left in place.
  claim if succeeds and options.out is not none { io.save_or_print returned _ }

  // With --walk, the report on that plan and table is printed, and only by a run that succeeds.
  claim before Report.new(checked_plan, checked_speeds) {
    (last Plan.from_json returned read and identical(read, checked_plan))
      and (last Table.from_csv returned rows and identical(rows, checked_speeds))
  }

  claim before Console.print(printed) { last Report.new returned made and printed == made.text() }
  claim if fails { Console.print never called }
  claim if succeeds and options.walk {
    Console.print called
      and (last Report.new returned made and (result == 4) == (made.outcome() == :failed))
  }

  // Without it, nothing is checked, printed or added to the map.
  claim if not options.walk { Report.new never called and (fails or result == 0) }
  claim before sheet.draw(_, _, _, ways) { options.walk or ways.is_empty() }

  plan = read_plan(options.plan.path())
  speeds = read_table(options.speeds.path())
  report: Report? = if options.walk { check_walks(plan, speeds) } else { none }
  if options.out is some(file) {
    grid = Grid(plan.floor, options.scale) catch e {
      fail Failure {
        problem: :bad_usage,
        message: "--scale must be at least {e.finest} for this floor",
      }
    }

    out = file.path()
    refuse_to_overwrite(options.plan.path(), out)
    refuse_to_overwrite(options.speeds.path(), out)
    map = sheet.draw(plan, speeds, grid, report?.ways() else [])
    io.save_or_print(out, add => map.write_ppm(add)) catch e {
      fail Failure { problem: :not_saved, message: "the map isn't saved: {e}" }
    }
  }

  // The report comes last, so that a run which fails prints none.
  checked = report else return 0
  Console.print(checked.text())
  checked.outcome().exit_code
}

fn main() -> u8 {
  options = cli.read<Options>("speedmap") catch e { return cli.report(e) }
  run(options) catch failure {
    io.report(failure.problem.exit_code, "speedmap: {system.unquoted_line(failure.message)}")
  }
}
