// The key, which says what each color, pattern and line on the map means.
import shading { Rgb, Vec2 }
import ./canvas { Canvas, Paint, Pen, pixel_middle }
import ./contours { Contours }
import ./geometry { Length }
import ./lettering
import ./palette
import ./speeds { Row, Table }

// A longer table is shown by an even sample of its rows.
const max_rows = 20

// These are in pixels.
const line_height = 28
const swatch_width = 40
const swatch_height = 22
const label_left = swatch_width + 10

type Sample = blank | solid(Rgb) | dotted | hatched | line(Pen)

data Entry { sample: Sample, label: Text }

pub fn draw(speeds: Table, scale: Length, has_way: Bool = false) -> Canvas {
  var entries = speed_entries(speeds) + other_entries(Contours(speeds, scale))
  if has_way {
    entries.push(Entry { sample: :line(palette.way_pen), label: "unseen way to a robot" })
  }

  widest =
    entries.map(entry => lettering.width_of(entry.label)).max() else panic("the key has entries")
  var key = Canvas(label_left + widest, entries.size * line_height, palette.paper)
  for index, entry in entries {
    top = index * line_height
    key.paste(swatch(entry.sample), 0, top)
    lettering.write(
      edit key,
      entry.label,
      label_left,
      top + (swatch_height - lettering.digit_height) / 2,
      palette.ink,
    )
  }

  key
}

// The fastest comes first.
fn speed_entries(speeds: Table) -> List<Entry> {
  var rows = copy speeds.rows
  rows.dedup()
  shown = sample_of(rows)
  color_of_zero = palette.speed_color(0, speeds)

  var entries: List<Entry> = [Entry { sample: :blank, label: "allowed speed" }]
  if shown.size < rows.size {
    entries.push(Entry { sample: :blank, label: "{shown.size} of {rows.size} rows" })
  }

  for row in reverse shown {
    color = palette.speed_color(row.speed, speeds)
    entries.push(Entry { sample: :solid(color), label: "{row.speed} mm/s from {row.distance} mm" })
  }

  if rows[0].distance > 0 {
    entries.push(Entry {
      sample: :solid(color_of_zero),
      label: "0 mm/s below {rows[0].distance} mm",
    })
  }

  entries
}

// The first row and the last are always in the sample.
fn sample_of(rows: [Row]) -> List<Row> {
  if rows.size <= max_rows { return copy rows }
  List.filled_by(max_rows, at => rows[at * (rows.size - 1) / (max_rows - 1)])
}

fn other_entries(contours: Contours) -> List<Entry> {
  [
    Entry { sample: :solid(palette.reach), label: "0 mm/s in robot reach" },
    Entry { sample: :dotted, label: "0 mm/s with no sensor" },
    Entry { sample: :blank, label: "" },
    Entry { sample: :hatched, label: "inaccessible" },
    Entry { sample: :line(palette.fence_pen), label: "fence" },
    Entry { sample: :line(palette.sensor_pen), label: "edge of sensor coverage" },
    Entry {
      sample: :line(Pen { color: palette.contour, width: 2 }),
      label: if contours.is_thinned { "some table breakpoints" } else { "table breakpoint" },
    },
  ]
}

fn swatch(sample: Sample) -> Canvas {
  Canvas.painted(swatch_width, swatch_height, (column, row) => {
    Paint { color: sample.color_at(pixel_middle(column, row)) }
  })
}

fn Sample.color_at(self, pixel: Vec2) -> Rgb {
  match self {
    :solid(color) => color
    :dotted => palette.unseen(pixel)
    :hatched => palette.fenced_off(pixel)
    :line(pen) if (pixel.y - F32(swatch_height / 2)).abs() < pen.width / 2 => pen.color
    :line(_) | :blank => palette.paper
  }
}
