import ./fixtures { at, circle, fence_through, rectangle, segment, small_cell, speed_table }
import ./geometry { Point }
import ./plan { Floor }

// At 10 mm to a pixel, the reach ends at column 90 of row 100, and the fence is at column 300.
fn small_map() -> Canvas {
  plan = small_cell([circle(500, 1000, 400)])
  draw(plan, speed_table([(300, 100), (1000, 900)]), Grid(plan.floor, 10))
}

fn colors_in(map: Canvas, column: Int, row: Int) -> Set<Int> {
  Set.of(List.filled_by(144, index => map.hex_at(column + index % 12, row + index / 12)))
}

test "each band has its speed's color" {
  map = small_map()
  expect (map.width, map.height) == (400, 200)
  expect colors_in(map, 44, 94) == Set.of([0x7d_12_1e])
  expect colors_in(map, 99, 94) == Set.of([0xbe_2a_2e])
  expect colors_in(map, 150, 94) == Set.of([0xe8_6f_2d])
  expect colors_in(map, 250, 94) == Set.of([0xb4_f0_b0])
}

test "unseen ground is dotted red, and fenced-off ground is hatched" {
  map = small_map()
  expect colors_in(map, 250, 20).has_all(Set.of([0xbe_2a_2e, 0x4f_0a_14]))
  expect colors_in(map, 340, each(20, 94)).has_all(Set.of([0xd3_d6_db, 0x7b_82_8d]))
}

test "along a line out from the reach, contours cross at the breakpoints" {
  map = small_map()
  dark = List
    .filled_by(290, column => column)
    .filter(column => column > 95 and map.hex_at(column, 100) < 0x90_00_00)
  expect dark == [119, 120, 189, 190]
}

test "contours cross ground that no sensor covers" {
  // In row 20, the separation is 1000 mm at x = 1652.
  expect small_map().hex_at(165, 20) == 0x3a_22_14
}

test "there's no contour in a reach or on hatched ground" {
  plan = small_cell([circle(500, 1000, 400)])
  map = draw(plan, speed_table([(0, 100), (2560, 900)]), Grid(plan.floor, 10))
  expect colors_in(map, 44, 94) == Set.of([0x7d_12_1e])
  expect colors_in(map, 340, 94) == colors_in(small_map(), 340, 94)
}

test "fences, sensors and reaches are outlined where the plan has them" {
  map = small_map()
  expect map.hex_at(each(299, 300), each(0, 199)) == 0x16_19_1f
  expect [map.hex_at(250, 49), map.hex_at(250, 50)] == [0xbe_2a_2e, 0x14_55_d8]
  expect map.hex_at(50, each(59, 60)) == 0x38_05_0c
}

test "each of several robots, fences and sensors is outlined all round" {
  plan = Plan(
    Floor { width: 4000, depth: 2000 },
    [rectangle(200, 200, 400, 400), rectangle(800, 200, 1000, 400)],
    fences: [segment(3000, 0, 3000, 2000), segment(3000, 1000, 4000, 1000)],
    sensors: [rectangle(200, 1200, 400, 1400), rectangle(800, 1200, 1000, 1400)],
  )

  map = draw(plan, speed_table([(0, 900)]), Grid(plan.floor, 10))
  left = each(20, 80)
  (across, down) = each((0, 10), (10, 0), (20, 10), (10, 20))
  expect map.hex_at(left + across, 160 + down) == 0x38_05_0c

  // The ground just outside each sensor is blind, so its line is on the inside.
  expect map.hex_at(left + min(across, 19), 60 + min(down, 19)) == 0x14_55_d8
  expect [map.hex_at(300, 20), map.hex_at(350, 100)] == [0x16_19_1f, 0x16_19_1f]
}

test "a reach that's smaller than a pixel still shows" {
  plan = small_cell([circle(1000, 1000, 5)])
  map = draw(plan, speed_table([(0, 900)]), Grid(plan.floor, 100))
  expect map.hex_at(each(9, 10), each(9, 10)) == 0x38_05_0c
}

// An 80 m floor, at 100 mm to a pixel. The cage runs from column 100 to 300, and from row 100 to
// 300, with a gap of 400 mm in its right side. The sensors leave a strip of 200 mm between them.
fn hall_map() -> Canvas {
  plan = Plan(
    Floor { width: 80000, depth: 40000 },
    [circle(20000, 20000, 2500)],
    fences: [
      segment(30000, 19800, 30000, 10000),
      segment(30000, 10000, 10000, 10000),
      segment(10000, 10000, 10000, 30000),
      segment(10000, 30000, 30000, 30000),
      segment(30000, 30000, 30000, 20200),
    ],
    sensors: [rectangle(0, 0, 19900, 40000), rectangle(20100, 0, 80000, 40000)],
  )

  speeds = speed_table([(300, 100), (700, 250), (1200, 600), (1900, 1000), (2800, 1600)])
  draw(plan, speeds, Grid(plan.floor, none))
}

test "a blind strip of two pixels shows red, with a blue line on each side" {
  map = hall_map()
  blue = 0x14_55_d8
  for row in [104, 112, 280, 288] {
    expect [198, 199, 200, 201].map(column => map.hex_at(column, row))
      == [blue, 0xbe_2a_2e, 0xbe_2a_2e, blue]
  }

  // The sensors' lines still cross hatched ground and the reach, and a fence still crosses the
  // strip.
  expect [50, 200, 100].map(row => map.hex_at(199, row)) == [blue, blue, 0x16_19_1f]
}

test "a gap of four pixels in a fence has no ink in it" {
  map = hall_map()
  for column in 296..304 {
    expect [198, 199, 200, 201].map(row => map.hex_at(column, row)) == List.filled(4, 0xb4_f0_b0)
  }

  expect map.hex_at(each(298..302), each(197, 202)) == 0x16_19_1f
}

// Draws fences through these posts, on 30 pixels each way of 100 mm. All the floor is in reach, so
// that any other color is a fence's ink.
fn map_of_fences(lines: [List<Point>]) -> Canvas {
  fences = lines.flat_map(posts => fence_through(posts))
  floor = Floor { width: 3000, depth: 3000 }
  plan = Plan(floor, [rectangle(-900, -900, 3900, 3900)], fences, sensors: [])
  draw(plan, speed_table([(0, 100)]), Grid(floor, 100))
}

const bare_floor = 0x7d_12_1e
const fence_ink = 0x16_19_1f

type Stride = Int where -9 <= it <= 9
type Shift = Int where 0 <= it < 100
type Stub = Int where 0 <= it <= 40

// A straight line through a point near the floor's middle, with posts at whole strides along it.
data Course { shift: (Shift, Shift), across: Stride, up: Stride } where across != 0 or up != 0

fn Course.post(self, strides: Int) -> Point {
  at(1500 + @shift.0 + strides * @across, 1500 + @shift.1 + strides * @up)
}

fn Course.stride(self) -> F64 { F64(@across * @across + @up * @up).sqrt() }

// How far a pixel's middle is along the course, and how far to its left, in pixels.
fn Course.offset_of(self, column: Int, row: Int) -> (F64, F64) {
  (x, y) = (100 * column + 50 - @post(0).x, 2950 - 100 * row - @post(0).y)
  unit = 100 * @stride()
  (F64(x * @across + y * @up) / unit, F64(y * @across - x * @up) / unit)
}

const all_pixels = List.filled_by(900, index => (index % 30, index / 30))

// Whether bare pixels lead, side by side, through the first three pixels' length of the course.
fn shows_way_through(map: Canvas, course: Course) -> Bool {
  var open = Set.of(all_pixels.filter(((column, row)) => {
    0 < course.offset_of(column, row).0 < 3 and map.hex_at(column, row) == bare_floor
  }))

  var waiting = open.filter(((column, row)) => course.offset_of(column, row).1 < -4).keys()
  while waiting.pop() is some((column, row)) {
    if course.offset_of(column, row).1 > 4 { return true }
    for next in [(column + 1, row), (column - 1, row), (column, row + 1), (column, row - 1)] {
      if open.has(next) {
        _ = open.swap_remove(next)
        waiting.push(next)
      }
    }
  }

  false
}

// The ways to write a fence that ends at a gap.
type Listing = whole | in_two_parts | there_and_back | stub_alone

fn Listing.lines(self, end: Point, near: Point, far: Point) -> List<List<Point>> {
  match self {
    :whole => [[far, near, end]]
    :in_two_parts => [[end, near], [far, near]]
    :there_and_back => [[far, near, end, far]]
    :stub_alone => [[near, end]]
  }
}

test "a gap of three pixels shows floor all the way through, at any angle" (
  course: Course,
  stubs: (Stub, Stub),
) {
  gap = (300 / course.stride()).ceil().to_int() else panic("a stride is 1 mm or more")
  for listing in Listing.all {
    before = listing.lines(course.post(0), course.post(-stubs.0), course.post(-3000))
    after = listing.lines(course.post(gap), course.post(gap + stubs.1), course.post(3000))
    expect shows_way_through(map_of_fences(before + after), course)
  }
}

test "fences that meet are inked right up to the post, and round it unless they fold back" (
  first: Course,
  turned: Course,
) {
  second = Course { ..turned, shift: first.shift }
  lines: List<List<Point>> = [
    [first.post(3000), first.post(0)],
    [second.post(3000), second.post(0)],
  ]
  map = map_of_fences(lines)
  cosine =
    F64(first.across * second.across + first.up * second.up) / first.stride() / second.stride()
  for (column, row) in all_pixels {
    offsets = [first.offset_of(column, row), second.offset_of(column, row)]
    from_post = offsets[0].0.hypot(offsets[0].1)
    is_beside = offsets.any(((along, left)) => along >= 0 and left.abs() <= 1.9)
    if is_beside or (from_post <= 1.9 and cosine < 0.85) {
      expect map.hex_at(column, row) == fence_ink
    }

    if from_post > 3.1 and offsets.all(((along, left)) => along < 0 or left.abs() > 3.1) {
      expect map.hex_at(column, row) == bare_floor
    }
  }
}

fn shows_ink(from: Point, to: Point) -> Bool {
  map = map_of_fences([[from, to]])
  all_pixels.any(((column, row)) => map.hex_at(column, row) == fence_ink)
}

test "a very short fence shows" (course: Course, strides: Stub) {
  expect shows_ink(course.post(0), course.post(strides))
}

test "it shows even where four pixels meet, or in a corner of the floor" {
  start = each(0, 1500, 2999)
  expect shows_ink(at(start, start), at(start + each(0, 1), start + each(0, 1)))
}

test "a huge top speed leaves the other bands clearly different" {
  plan = Plan(Floor { width: 6000, depth: 4000 }, [circle(1500, 2000, 900)], fences: [], sensors: [
    rectangle(0, 0, 6000, 4000),
  ])

  speeds = speed_table([(300, 100), (700, 250), (1200, 600), (2000, 999_999)])
  map = draw(plan, speeds, Grid(plan.floor, 50))
  expect [58, 67, 80, 100].map(column => map.hex_at(column, 40))
    == [0xe8_6f_2d, 0xf5_ad_3d, 0xec_df_6b, 0xb4_f0_b0]
}
