// A slow, plain model of the map, for checking a saved picture pixel by pixel. It's written from
// the rules that SPEC.md, README.md and NOTES.md give, and takes only the colors from the program.
//
// Its cells are simple enough to judge at a glance. Each shape is a disc or an upright box, and
// each fence is a wall that runs far past the floor, so the walls divide the floor into rooms.
import shading { Rgb, srgb, vec2 }
import ./palette

// A cell is laid out on marks this many mm apart, so that its parts often touch or line up.
const mark_spacing = 500.0
pub const scale = 100
pub const columns = 90
pub const rows = 60

type Mark = Int where -1 <= it <= 19
type Extent = Int where 1 <= it <= 6

// A disc has a centre and a radius, and a box has a bottom left corner, a width and a depth.
pub type Area = disc(Mark, Mark, Extent) | box(Mark, Mark, Extent, Extent)
pub type Wall = at_x(Mark) | at_y(Mark)

// How much faster a row of the table is than the one before it, in mm/s.
pub table Rise | size: Int {
  flat         | 0
  slight       | 1
  usual        | 300
  huge         | 999_999
}

pub data Cell {
  robots: List<Area>,
  walls: List<Wall>,
  sensors: List<Area>,
  band_widths: [Extent; 3],
  rises: [Rise; 3],
} where 1 <= robots.size <= 3 and walls.size <= 4 and sensors.size <= 4

fn mm(marks: Int) -> F64 { F64(marks) * mark_spacing }

fn Area.json(self) -> Text {
  match self {
    :disc(x, y, radius) =>
      "\{\"circle\": \{\"centre\": [{mm(x)}, {mm(y)}], \"radius\": {mm(radius)}}}"
    :box(x, y, width, depth) => {
      corners = [(x, y), (x + width, y), (x + width, y + depth), (x, y + depth)]
      "\{\"polygon\": [{corners.map(((a, b)) => "[{mm(a)}, {mm(b)}]").join(", ")}]}"
    }
  }
}

// A wall has a post on the floor, so that both of its lengths matter.
fn Wall.json(self) -> Text {
  match self {
    :at_x(x) => "[[{mm(x)}, -20000], [{mm(x)}, 3000], [{mm(x)}, 20000]]"
    :at_y(y) => "[[20000, {mm(y)}], [4000, {mm(y)}], [-20000, {mm(y)}]]"
  }
}

pub fn Cell.plan_file(self) -> Text {
  """
    \{
      "floor": \{"width": {columns * scale}, "depth": {rows * scale}},
      "robots": [{@robots.map(robot => robot.json()).join(", ")}],
      "fences": [{@walls.map(wall => wall.json()).join(", ")}],
      "sensors": [{@sensors.map(sensor => sensor.json()).join(", ")}]
    }
    """
}

fn Cell.breakpoints(self) -> [F64; 3] {
  [first, second, third] = @band_widths
  [mm(first), mm(first + second), mm(first + second + third)]
}

// The speed below the first row, and then each row's.
fn Cell.speeds(self) -> List<Int> {
  List.filled_by(4, rows_passed => @rises[..rows_passed].sum(rise => rise.size))
}

pub fn Cell.table_file(self) -> Text {
  ([near, middle, far], speeds) = (@breakpoints(), @speeds())
  "distance_mm,speed_mm_s\n{far},{speeds[3]}\n{near},{speeds[1]}\n{middle},{speeds[2]}\n"
}

// The color of the band that's beyond this many rows. Three different speeds get the ramp's ends
// and its middle.
fn Cell.band_color(self, rows_passed: Int) -> Int {
  speed = @speeds()[rows_passed]
  if speed == 0 { return 0xbe_2a_2e }
  if @speeds().all(other => other <= speed) { return 0xb4_f0_b0 }
  if @speeds().all(other => other == 0 or other >= speed) { return 0xe8_6f_2d }
  hex_of(srgb(0xf5_ad_3d).mix(srgb(0xec_df_6b), 0.5))
}

// The distance to the area's outline, which is negative inside it.
fn Area.offset(self, x: F64, y: F64) -> F64 {
  match self {
    :disc(centre_x, centre_y, radius) => length(x - mm(centre_x), y - mm(centre_y)) - mm(radius)
    :box(left, bottom, width, depth) => {
      across = max(mm(left) - x, x - mm(left + width))
      up = max(mm(bottom) - y, y - mm(bottom + depth))
      length(max(across, 0), max(up, 0)) + min(max(across, up), 0)
    }
  }
}

fn length(x: F64, y: F64) -> F64 { (x * x + y * y).sqrt() }

fn Wall.distance(self, x: F64, y: F64) -> F64 {
  match self {
    :at_x(mark) => (x - mm(mark)).abs()
    :at_y(mark) => (y - mm(mark)).abs()
  }
}

data Room { left: F64, right: F64, bottom: F64, top: F64 }

fn Cell.room_at(self, x: F64, y: F64) -> Room {
  var room = Room { left: -1e9, right: 1e9, bottom: -1e9, top: 1e9 }
  for wall in @walls {
    match wall {
      :at_x(mark) if mm(mark) < x => room.left = max(room.left, mm(mark))
      :at_x(mark) => room.right = min(room.right, mm(mark))
      :at_y(mark) if mm(mark) < y => room.bottom = max(room.bottom, mm(mark))
      :at_y(mark) => room.top = min(room.top, mm(mark))
    }
  }

  room
}

// Touching a room's wall from outside isn't entering it.
fn Area.enters(self, room: Room) -> Bool {
  match self {
    :disc(x, y, _) =>
      @offset(mm(x).clamp(room.left, room.right), mm(y).clamp(room.bottom, room.top)) < 0
    :box(x, y, width, depth) => mm(x) < room.right
      and mm(x + width) > room.left
      and mm(y) < room.top
      and mm(y + depth) > room.bottom
  }
}

// The color as CSS would write it, 0xrrggbb.
pub fn hex_of(color: Rgb) -> Int {
  Int(color.opaque().to_packed().le_bytes().be32(0) else 0) >> 8
}

// The pixel's color, or none if it's on the soft edge of a line.
pub fn Cell.color_at(self, column: Int, row: Int) -> Int? {
  (x, y) = ((F64(column) + 0.5) * F64(scale), (F64(rows - row) - 0.5) * F64(scale))
  offsets = @robots.map(robot => robot.offset(x, y))
  separation = (offsets.min_by(offset => offset) else panic("a cell has a robot")).floor()
  room = @room_at(x, y)
  is_fenced_off = not @robots.any(robot => robot.enters(room))
  is_blind =
    separation >= 0 and not is_fenced_off and @sensors.all(sensor => sensor.offset(x, y) > 0)

  shown_sensors = if is_blind { @sensors[..0] } else { @sensors[..] }
  lines = [
    (@robots.map(robot => robot.offset(x, y).abs()), palette.reach_pen),
    (@walls.map(wall => wall.distance(x, y)), palette.fence_pen),
    (shown_sensors.map(sensor => sensor.offset(x, y).abs()), palette.sensor_pen),
  ]
  for (distances, pen) in lines {
    pixels = (distances.min_by(distance => distance) else continue) / F64(scale)

    // A disc's outline may be 2 mm from the true circle, which is 0.02 of a pixel.
    if pixels <= F64(pen.width) / 2 - 0.5 { return hex_of(pen.color) }
    if pixels < F64(pen.width) / 2 + 0.52 { return none }
  }

  if separation < 0 { return hex_of(palette.reach) }

  pixel = vec2(F32(column) + 0.5, F32(row) + 0.5)
  if is_fenced_off { return hex_of(palette.fenced_off(pixel)) }

  for breakpoint in @breakpoints() {
    pixels = (separation - breakpoint).abs() / F64(scale)
    if pixels <= 0.3 { return hex_of(palette.contour) }
    if pixels < 1.3 { return none }
  }

  if is_blind { return hex_of(palette.unseen(pixel)) }
  @band_color(@breakpoints().count(breakpoint => breakpoint <= separation))
}
