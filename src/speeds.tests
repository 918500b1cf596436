import ./fixtures { speed_table }

fn read(rows: Str) -> Table { Table.from_csv("distance_mm,speed_mm_s\n{rows}") }

test "a row's speed starts at its distance, and lasts until the next row" {
  speeds = read("500,250\n1000,800\n")
  distances = [Int.min_value(), 0, 499, 500, 999, 1000, Int.max_value()]
  expect distances.map(distance => speeds.speed_at(distance)) == [0, 0, 0, 250, 250, 800, 800]
}

test "rows may be unsorted, repeated, padded or equal in speed" {
  speeds = read("900, 40\r\n100 ,40\r\n\r\n900,40\r\n0,5")
  expect [0, 99, 100, 900].map(distance => speeds.speed_at(distance)) == [5, 5, 40, 40]
}

test "a table is rejected if it's faster nearer, ambiguous or empty" {
  expect read("2000,100\n500,50\n1000,101\n") fails Rejection.faster_when_nearer(
    Row { distance: 1000, speed: 101 },
    Row { distance: 2000, speed: 100 },
  )
  expect read("500,1\n500,2\n") fails Rejection.two_speeds(_, _)
  expect read("") fails Rejection.empty
}

test "a cell has to be a whole number that isn't negative" {
  expect read(each("-1,5", "1,-5", "1.5,5", "1,fast", "1,")) fails csv.RecordError { line: 2, .. }
}

test "columns are found by name, and others are ignored" {
  speeds = Table.from_csv("speed_mm_s,note,distance_mm\n250,near the door,500\n")
  expect speeds.rows == [Row { distance: 500, speed: 250 }]
}

test "quotes within one line are read as CSV has them" {
  rows = [`"distance_mm",speed_mm_s,note`, `"500",250,"slow, ""creep"""`, `1500,1000,""""`]
  expect Table.from_csv(rows.join("\n")).rows == read("500,250\n1500,1000").rows
  expect read(`500,2"50`) fails csv.ParseError { line: 2, kind: :bare_quote }
}

test "a comma in a number isn't taken for the end of a cell" { expect read("1,000,250\n") fails }

type Small = Int where 0 <= it <= 6

test "a table matches a search of its rows" (cells: List<(Small, Small)>) {
  rows = cells.map(((distance, speed)) => Row { distance, speed })
  is_bad =
    rows.is_empty() or rows.any(a => rows.any(b => a.distance <= b.distance and a.speed > b.speed))
  speeds = Table.new(rows) catch _ {
    expect is_bad
    return
  }

  expect not is_bad
  for distance in 0..8 {
    passed = rows.filter(row => row.distance <= distance)
    expect speeds.speed_at(distance) == (passed.max_by(row => row.distance)?.speed else 0)
  }
}

test "the highest speed starts at the first row that has it, or at once if it's zero" {
  expect speed_table([(300, 100), (900, 250), (700, 250)]).full_speed_distance() == 700
  expect speed_table([(0, 100), (900, 100)]).full_speed_distance() == 0
  expect speed_table([(300, 0), (900, 0)]).full_speed_distance() == 0
}

// What may stand in a column of notes. The last four open a quote that they don't close.
table Note  | text: Str           | is_whole: Bool {
  empty     | ""                  | true
  plain     | `ISO 13855`         | true
  quoted    | `"slow, ""creep"""` | true
  one_quote | `""""`              | true
  ditto     | `"`                 | false
  opened    | `"see ""below""`    | false
  two_lines | "\"one\ntwo\""      | false
  old_break | "\"one\rtwo\""      | false
}

// A line of the file, with a note on each side of its numbers.
data NotedLine { before: Note, after: Note, follows_blank: Bool, has_cr: Bool }

test "each line of a table is one row, or else the first that isn't is named" (
  header: NotedLine,
  first: NotedLine,
  rest: List<NotedLine>,
  whole_count: u8,
) {
  lines = [header, first] + rest
  var text = "", rows = List<Row>(), first_broken: Int? = none
  for at, line in lines {
    // Some lines are kept whole, so that the first broken one can come anywhere, or nowhere.
    (before, after) = if at < Int(whole_count) % 8 {
      (Note.all[Int(line.before) % 4], Note.all[Int(line.after) % 4])
    } else {
      (line.before, line.after)
    }

    // Two open quotes on one line would be a cell that stays within it.
    last = if before.is_whole { after } else { Note.empty }
    ending = if line.has_cr { "\r\n" } else { "\n" }
    if line.follows_blank { text.add(ending) }
    if first_broken is none and not (before.is_whole and last.is_whole) {
      first_broken = text.count("\n") + 1
    }

    if at == 0 {
      text.add(
        "{before.text},distance_mm,speed_mm_s,{if last.is_whole { "note" } else { last.text }}{ending}"
      )
    } else {
      text.add("{before.text},{100 * at},{at},{last.text}{ending}")
      rows.push(Row { distance: 100 * at, speed: at })
    }
  }

  speeds = Table.from_csv(text) catch e {
    expect first_broken is some(line) and "{e}:".contains("line {line}:")
    return
  }

  expect first_broken is none and speeds.rows == rows
}
