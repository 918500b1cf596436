// The table that maps separation distance to the highest permitted speed.
import csv

pub type Distance = Int where it >= 0  // in mm
pub type Speed = Int where it >= 0     // in mm/s

// From this distance outward, the robots may move at this speed.
pub data Row { distance: Distance, speed: Speed }

Row is csv.Csv {
  distance as "distance_mm"
  speed as "speed_mm_s"
}

pub type Rejection =
  | empty
  | faster_when_nearer(near: Row, far: Row)
  | two_speeds(Row, Row)
  | open_quote(line: Int)

pub Rejection is Shown {
  fn text(self) -> Text {
    match self {
      :empty => "it has no rows"
      :faster_when_nearer(near, far) => "{near.speed} mm/s at {near.distance} mm is higher than {far.speed} mm/s at {far.distance} mm"
      :two_speeds(first, second) =>
        "{first.distance} mm has two speeds, {first.speed} and {second.speed} mm/s"
      :open_quote(line) =>
        "line {line}: a quote isn't closed on its line, and a cell can't run over more than one"
    }
  }
}

// No speed is higher than another at the same distance or a greater one.
pub spec fn is_consistent(rows: [Row]) -> Bool {
  every near in rows {
    every far in rows {
      if near.distance <= far.distance { near.speed <= far.speed }
    }
  }
}

// `levels` has each different speed above zero, from the lowest up.
pub type Table { pub readonly rows: List<Row>, pub readonly levels: List<Speed> }
  claim @rows.size > 0
  claim every i in 0..@rows.size {
    every j in i..@rows.size { @rows[i].distance <= @rows[j].distance }
  }
  claim is_consistent(@rows)
  claim every i in 0..@levels.size {
    every j in 0..i { @levels[j] < @levels[i] }
  }
  claim every row in @rows { row.speed == 0 or @levels.has(row.speed) }
  claim every level in @levels {
    level > 0 and any row in @rows { row.speed == level }
  }

// The rows may come in any order.
pub fn Table.new(rows: [Row]) -> Table {
  claim succeeds == (rows.size > 0 and is_consistent(rows))
  claim if succeeds { is_permutation(result.rows, rows) }

  if rows.is_empty() { fail Rejection.empty }
  sorted = rows.sorted_by(row => row.distance)
  for at in 1..sorted.size {
    invariant is_consistent(sorted[..at])

    near = sorted[at - 1]
    far = sorted[at]
    if near.distance == far.distance and near.speed != far.speed {
      fail Rejection.two_speeds(near, far)
    }

    if near.speed > far.speed { fail Rejection.faster_when_nearer(near, far) }
  }

  var levels = rows.map(row => row.speed).filter(speed => speed > 0).sorted()
  levels.dedup()
  Table { rows: sorted, levels }
}

pub fn Table.from_csv(text: Str) -> Table {
  claim if succeeds {
    csv.decode<Row>(text, ',', csv.RecordOptions { trim_cells: true }) succeeds
  }

  claim if csv.decode<Row>(text, ',', csv.RecordOptions { trim_cells: true }) returns rows {
    succeeds == (first_open_quote(text) is none and rows.size > 0 and is_consistent(rows))
      and if succeeds { is_permutation(result.rows, rows) }
  }

  if first_open_quote(text) is some(line) { fail Rejection.open_quote(line) }
  Table.new(csv.decode<Row>(text, ',', csv.RecordOptions { trim_cells: true }))
}

// The number of the first line that ends inside a quoted cell. CSV would take the lines after it
// as more of that cell, and their rows would be lost. A lone CR can look like a line's end too.
fn first_open_quote(text: Str) -> Int? {
  at = try text.lines().find_where(line => line.has('"') and ends_in_quote(line.cut('\r').0))
  at + 1
}

fn ends_in_quote(line: Str) -> Bool {
  _ = csv.rows(line, ',') catch e { return e.kind is :unclosed_quote }
  false
}

pub fn Table.speed_at(self, distance: Int) -> Speed {
  // It's the highest speed of the rows at this distance or less, or zero if there are none.
  claim every row in @rows {
    if row.distance <= distance { row.speed <= result }
  }

  claim result == 0 or any row in @rows { row.distance <= distance and row.speed == result }

  // It's never more than the table allows at this distance or farther out.
  claim every row in @rows {
    if distance <= row.distance { result <= row.speed }
  }

  rows_passed = @rows.partition_point(row => row.distance <= distance)
  if rows_passed == 0 { 0 } else { @rows[rows_passed - 1].speed }
}

// Whether the table gives less than its highest speed for this distance.
pub spec fn Table.slows_at(self, distance: Int) -> Bool {
  any row in @rows { @speed_at(distance) < row.speed }
}

// The least distance at which the table gives its highest speed.
pub fn Table.full_speed_distance(self) -> Distance {
  claim every distance: Distance { @slows_at(distance) == (distance < result) }

  highest = @rows[@rows.size - 1].speed
  if highest == 0 {
    0
  } else {
    @rows[@rows.partition_point(row => row.speed < highest)].distance
  }
}

// How many of the table's different speeds are above zero, and no higher than this one.
pub fn Table.rank_of(self, speed: Speed) -> Int {
  claim 0 <= result <= @levels.size
  claim every at, level in @levels { (at < result) == (level <= speed) }

  @levels.partition_point(level => level <= speed)
}

pub proof fn nearer_is_never_faster(speeds: Table, near: Int, far: Int) {
  require near <= far
  claim speeds.speed_at(near) <= speeds.speed_at(far)
}
