# Prints a large plan on a square floor, for make_plan in helpers.sh. Lengths are in mm.
#
# By default it's a hall, with robots set out evenly in rows and columns.
#   side=MM           how far the floor is each way
#   across=N          how many robots there are each way, which is 10 by default
#   numbering=column  lists the robots column by column, and not row by row
#   reach=MM          the radius of each reach
#   reach_corners=N   outlines each reach by this many corners, in place of a circle
#   sensors=round     puts a sensor round each robot
#   sensors=door      puts a small one near each cage's bottom left corner, to watch a door there
#   sensor_corners=N  outlines each sensor by this many corners
#   fence=cages       puts each robot in a cage 5 m each way, which is one fence of 20 lengths
#     start=MM        how far round the cage from its bottom left that fence begins, in whole metres
#     door=MM         how much is left open there
#   fence=panels      makes that cage of 20 separate panels
#     gap=MM          how much is left open between them
#   fence=yard        puts one fence of 2,000 lengths round all the robots, far from most of them
#   spare_boxes=N     gives each cage a box that accepts 0 mm, after this many that hold nothing
#
# Or it's a single cell.
#   guard=N           one reach of 2 * N corners, in a round guard of N lengths
#     door=MM         any door leaves a twentieth of the guard open
#
# In either, order=backward lists each fence's posts the other way round, and order=loose lists each
# length by itself and shuffles them.

function point(x, y) { return sprintf("[%.0f,%.0f]", x, y) }

function joined(list, item) { return list == "" ? item : list "," item }

function polygon(corners) { return "{\"polygon\":[" corners "]}" }

# `turns` goes from 0 to 1, anticlockwise from the right. In a guard's cell, it rounds down.
function on_circle(x, y, radius, turns) {
  x += radius * cos(turns * 6.283185307)
  y += radius * sin(turns * 6.283185307)
  return guard ? point(int(x), int(y)) : point(x, y)
}

# The point that's this far anticlockwise round a square with this centre, from its bottom left.
function on_square(x, y, size, along,    half) {
  half = size / 2
  along %= 4 * size
  if (along < size) return point(x - half + along, y - half)
  if (along < 2 * size) return point(x + half, y - half + (along - size))
  if (along < 3 * size) return point(x + half - (along - 2 * size), y + half)
  return point(x - half, y + half - (along - 3 * size))
}

# A circle, or with a count its outline.
function round_shape(x, y, radius, count,    at, corners) {
  if (!count) return "{\"circle\":{\"centre\":" point(x, y) ",\"radius\":" radius "}}"
  for (at = 0; at < count; at++) corners = joined(corners, on_circle(x, y, radius, at / count))
  return polygon(corners)
}

# Adds the fence through posts[first] to posts[last].
function add_fence(posts, first, last,    at, line) {
  if (order == "loose") {
    for (at = first; at < last; at++) {
      fences[fence_count++] = "[" posts[at + at % 2] "," posts[at + 1 - at % 2] "]"
    }
    return
  }

  for (at = first; at <= last; at++) {
    line = joined(line, posts[order == "backward" ? first + last - at : at])
  }
  fences[fence_count++] = "[" line "]"
}

# Adds one fence of `count` equal lengths round a square, less its door.
function add_square(x, y, size, count,    each, first, at, posts) {
  each = 4 * size / count
  first = int(door / each)
  posts[first] = on_square(x, y, size, start + door)
  for (at = first + 1; at <= count; at++) posts[at] = on_square(x, y, size, start + at * each)
  add_fence(posts, first, count)
}

function add_panel(x, y, from, to,    posts) {
  posts[0] = on_square(x, y, cage_size, from)
  posts[1] = on_square(x, y, cage_size, to)
  add_fence(posts, 0, 1)
}

# The bottom, left, top and right take turns, and each goes toward higher x or y.
function add_panels(x, y,    along, from, to) {
  for (along = 0; along < cage_size; along += 1000) {
    from = along + gap / 2
    to = along + 1000 - gap / 2
    add_panel(x, y, from, to)
    add_panel(x, y, 4 * cage_size - from, 4 * cage_size - to)
    add_panel(x, y, 3 * cage_size - from, 3 * cage_size - to)
    add_panel(x, y, cage_size + from, cage_size + to)
  }
}

function add_cell(x, y,    half) {
  half = cage_size / 2
  reaches = joined(reaches, round_shape(x, y, reach, reach_corners))
  if (sensors == "round") coverage = joined(coverage, round_shape(x, y, 4000, sensor_corners))
  if (sensors == "door") {
    coverage = joined(coverage, round_shape(x - half + 400, y - half, 1000, sensor_corners))
  }
  if (fence == "cages") add_square(x, y, cage_size, 20)
  if (fence == "panels") add_panels(x, y)
  boxes = joined(boxes, "[" point(x - half, y - half) "," point(x + half, y + half) ",0]")
}

function make_hall(    margin, pitch, cell, fast, slow) {
  if (!across) across = 10
  margin = fence == "yard" ? side / 10 : 0
  if (fence == "yard") add_square(side / 2, side / 2, side - 2 * margin, 2000)
  pitch = (side - 2 * margin) / across
  for (cell = 0; cell < across * across; cell++) {
    fast = margin + pitch * (cell % across + 0.5)
    slow = margin + pitch * (int(cell / across) + 0.5)
    if (numbering == "column") add_cell(slow, fast); else add_cell(fast, slow)
  }
}

function make_guard(    middle, at, corners, posts) {
  side = 7500
  middle = side / 2
  for (at = 0; at < 2 * guard; at++) {
    corners = joined(corners, on_circle(middle, middle, 2500, at / (2 * guard)))
  }
  reaches = polygon(corners)
  for (at = 0; at <= guard; at++) posts[at] = on_circle(middle, middle, 2800, at % guard / guard)
  add_fence(posts, door ? int(guard / 20) : 0, guard)
}

function print_plan(    at, stride) {
  printf "{\"floor\":{\"width\":%d,\"depth\":%d},\n", side, side
  if (spare_boxes) {
    print "\"accepted\":["
    for (at = 0; at < spare_boxes; at++) print "[" point(at, 0) "," point(at, side) "],"
    print boxes "],"
  }
  print "\"robots\":[" reaches "],\n\"sensors\":[" coverage "],\n\"fences\":["

  # Striding by a large prime visits each fence once.
  stride = order == "loose" ? 7919 : 1
  for (at = 0; at < fence_count; at++) print (at ? "," : "") fences[at * stride % fence_count]
  print "]}"
}

BEGIN {
  cage_size = 5000
  if (guard) make_guard(); else make_hall()
  print_plan()
}
