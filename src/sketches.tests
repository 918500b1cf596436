// The plans and tables that the command's tests give it. A test that needs a cell once writes its
// own, and the ones that several tests share are named here.
import ./fixtures { circle, polygon, rectangle }
import ./geometry { Point, Shape }

// What a plan's file says, which the program may reject. A box is given as JSON, so that it can
// have any form. With no `accepted`, the file has no such field.
pub data Sketch {
  floor: (Int, Int),
  robots: List<Shape>,
  fences: List<List<(Int, Int)>> = [],
  sensors: List<Shape> = [],
  accepted: List<Text>? = none,
}

pub fn Sketch.json(self) -> Text {
  fences = @fences.map(posts => list_of(posts.map(((x, y)) => "[{x},{y}]")))
  var fields: List<Text> = [
    "\"floor\":\{\"width\":{@floor.0},\"depth\":{@floor.1}}",
    "\"robots\":{list_of(@robots.map(shape_json))}",
    "\"fences\":{list_of(fences)}",
    "\"sensors\":{list_of(@sensors.map(shape_json))}",
  ]
  if @accepted is some(boxes) { fields.push("\"accepted\":{list_of(boxes)}") }
  "\{{fields.join(",")}}"
}

fn list_of(items: [Text]) -> Text { "[{items.join(",")}]" }

fn point_json(point: Point) -> Text { "[{point.x},{point.y}]" }

fn shape_json(shape: Shape) -> Text {
  match shape {
    :circle(round) =>
      "\{\"circle\":\{\"centre\":{point_json(round.centre)},\"radius\":{round.radius}}}"
    :polygon(outline) => "\{\"polygon\":{list_of(outline.corners.map(point_json))}}"
  }
}

pub const header = "distance_mm,speed_mm_s\n"
pub const one_row = "{header}500,250\n"
pub const two_rows = "{header}500,250\n1500,1000\n"
pub const five_rows = "{header}300,100\n700,250\n1200,600\n1900,1000\n2800,1600\n"

pub const bow_tie = polygon([(1000, 1000), (3000, 1000), (1000, 3000), (3000, 3000)])

// One robot with no guard, on a floor that's too long for a scale of 1.
pub const bare_cell = Sketch { floor: (20000, 2000), robots: [circle(500, 500, 100)] }

// A floor with no fence, all of which a sensor covers.
pub const open_cell = Sketch {
  floor: (6000, 4000),
  robots: [circle(5200, 3400, 400)],
  sensors: [rectangle(0, 0, 6000, 4000)],
}

// A robot whose sensor sees a metre beyond its reach.
pub const watched_cell = Sketch {
  floor: (8000, 6000),
  robots: [circle(4000, 3000, 500)],
  sensors: [circle(4000, 3000, 1500)],
}

// A floor with no sensors, which is fenced all round on its edge.
pub const edge_fenced_cell = Sketch {
  floor: (8000, 6000),
  robots: [circle(1500, 3000, 1500)],
  fences: [[(0, 0), (8000, 0), (8000, 6000), (0, 6000), (0, 0)]],
}

// The door is watched, but the ground behind a panel inside it isn't.
pub const door_cell = Sketch {
  floor: (10000, 7000),
  robots: [circle(3000, 4200, 1400)],
  fences: [
    [(6500, 1000), (1000, 1000), (1000, 6200), (9000, 6200), (9000, 1000), (7700, 1000)],
    [(5200, 3000), (5200, 5400)],
  ],
  sensors: [
    rectangle(1000, 1000, 3996, 6200),
    rectangle(4004, 1000, 5200, 6200),
    rectangle(5200, 0, 9000, 3000),
  ],
}

// The cell in examples/cell.json, whose sensors miss three corners of its cage.
pub const example_cell = Sketch {
  floor: (12000, 8000),
  robots: [
    circle(3600, 5200, 1300),
    polygon([
      (6600, 5600),
      (7000, 6300),
      (9400, 6300),
      (9800, 5600),
      (9400, 4900),
      (8600, 4900),
      (8600, 4000),
      (7800, 4000),
      (7800, 4900),
      (7000, 4900),
    ]),
  ],
  fences: [[(4500, 600), (1000, 600), (1000, 7200), (11000, 7200), (11000, 600), (8000, 600)]],
  sensors: [
    polygon([(1000, 7200), (6500, 7200), (6500, 0), (3600, 0), (1000, 2200)]),
    circle(8000, 4200, 3700),
  ],
}

// Two robots in a cage, whose only sensor is a beam across its doorway.
pub const beam_cell = Sketch {
  floor: (8000, 6000),
  robots: [circle(2500, 3000, 1000), rectangle(4000, 1200, 4800, 1800)],
  fences: [[(7000, 2500), (7000, 1000), (1000, 1000), (1000, 5000), (7000, 5000), (7000, 3500)]],
  sensors: [rectangle(7010, 2400, 7030, 3600)],
}

// The beam's cell, with a third robot outside it whose sensor doesn't see far enough.
pub const wide_cell = Sketch {
  ..beam_cell,
  floor: (13000, 6000),
  robots: beam_cell.robots + [circle(11000, 3000, 400)],
  sensors: beam_cell.sensors + [circle(11000, 3000, 1420)],
}
