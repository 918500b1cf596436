# Prints a plan with many lengths of fence, for test/fenced.sh.
#   layout=round  one reach of 2 * size corners, in a round guard of `size` lengths
#   layout=hall   size * size robots, each in a square cage of 20 panels
#   door=1        leaves an opening in each guard or cage
#   order=forward, backward or loose, which lists each length by itself and shuffles them

function point(x, y) { return sprintf("[%d,%d]", x, y) }

function on_ring(radius, turns) {
  return point(3750 + radius * cos(turns * 6.283185307), 3750 + radius * sin(turns * 6.283185307))
}

function on_cage(left, bottom, post) {
  if (post < 5) return point(left + 1000 * post, bottom)
  if (post < 10) return point(left + 5000, bottom + 1000 * (post - 5))
  if (post < 15) return point(left + 1000 * (15 - post), bottom + 5000)
  return point(left, bottom + 1000 * (20 - post))
}

function joined(list, item) { return list == "" ? item : list "," item }

# Adds the fence through posts[first] to posts[last].
function add_fence(first, last,    at, line) {
  if (order == "loose") {
    for (at = first; at < last; at++) {
      fences[fence_count++] = "[" posts[at + at % 2] "," posts[at + 1 - at % 2] "]"
    }
    return
  }

  for (at = first; at <= last; at++) line = joined(line, posts[order == "backward" ? first + last - at : at])
  fences[fence_count++] = "[" line "]"
}

function round_cell(    at, corners) {
  side = 7500
  for (at = 0; at < 2 * size; at++) corners = joined(corners, on_ring(2500, at / (2 * size)))
  robots = "{\"polygon\":[" corners "]}"
  for (at = 0; at <= size; at++) posts[at] = on_ring(2800, at % size / size)
  add_fence(door ? int(size / 20) : 0, size)
}

function hall(    cell, left, bottom, at) {
  side = 7000 * size
  for (cell = 0; cell < size * size; cell++) {
    left = 1000 + 7000 * (cell % size)
    bottom = 1000 + 7000 * int(cell / size)
    robots = joined(robots, "{\"circle\":{\"centre\":" point(left + 2500, bottom + 2500) ",\"radius\":1800}}")
    for (at = 0; at <= 20; at++) posts[at] = on_cage(left, bottom, (at + 2) % 20)
    add_fence(door ? 1 : 0, 20)
  }
}

BEGIN {
  if (layout == "round") round_cell(); else hall()
  printf "{\"floor\":{\"width\":%d,\"depth\":%d},\"sensors\":[],\"robots\":[", side, side
  print robots "],\"fences\":["

  # Striding by a large prime visits each fence once.
  stride = order == "loose" ? 7919 : 1
  for (at = 0; at < fence_count; at++) print (at ? "," : "") fences[at * stride % fence_count]
  print "]}"
}
