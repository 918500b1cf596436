# Prints a hall 75 m each way for test/halls.sh, with 100 robots that each have a sensor round them.
#   reach=N   each reach is outlined by this many corners, or is a circle with 0

function point(x, y) { return sprintf("[%.0f,%.0f]", x, y) }

function joined(list, item) { return list == "" ? item : list "," item }

function round_shape(x, y, radius, count,    at, angle, corners) {
  if (!count) return "{\"circle\":{\"centre\":" point(x, y) ",\"radius\":" radius "}}"
  for (at = 0; at < count; at++) {
    angle = 6.283185307 * at / count
    corners = joined(corners, point(x + radius * cos(angle), y + radius * sin(angle)))
  }
  return "{\"polygon\":[" corners "]}"
}

BEGIN {
  for (cell = 0; cell < 100; cell++) {
    x = 3750 + 7500 * int(cell / 10)
    y = 3750 + 7500 * (cell % 10)
    robots = joined(robots, round_shape(x, y, 1500, reach))
    sensors = joined(sensors, round_shape(x, y, 4000, 0))
  }

  print "{\"floor\":{\"width\":75000,\"depth\":75000},"
  print "\"robots\":[" robots "],\n\"sensors\":[" sensors "],\n\"fences\":[" fences "]}"
}
