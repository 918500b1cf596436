# Prints a square hall for test/halls.sh, with 100 robots that each have a sensor round them.
#   side=MM   how far it is each way, which is 75 m by default
#   reach=N   each reach is outlined by this many corners, or is a circle with 0
#   sensor=N  the same for each sensor
#   gap=MM    each robot is in a cage of 20 panels, with this much between them

function point(x, y) { return sprintf("[%.0f,%.0f]", x, y) }

function joined(list, item) { return list == "" ? item : list "," item }

function round_shape(x, y, radius, count,    at, angle, corners) {
  if (!count) return "{\"circle\":{\"centre\":" point(x, y) ",\"radius\":" radius "}}"
  for (at = 0; at < count; at++) {
    angle = 6.283185307 * at / count
    corners = joined(corners, point(x + radius * cos(angle), y + radius * sin(angle)))
  }
  return "{\"polygon\":[" corners "]}"
}

function add_cage(x, y,    along, from, to, out) {
  for (along = -2500; along < 2500; along += 1000) {
    from = along + gap / 2
    to = along + 1000 - gap / 2
    for (out = -2500; out <= 2500; out += 5000) {
      fences = joined(fences, "[" point(x + from, y + out) "," point(x + to, y + out) "]")
      fences = joined(fences, "[" point(x + out, y + from) "," point(x + out, y + to) "]")
    }
  }
}

BEGIN {
  if (!side) side = 75000
  for (cell = 0; cell < 100; cell++) {
    x = side / 10 * (int(cell / 10) + 0.5)
    y = side / 10 * (cell % 10 + 0.5)
    robots = joined(robots, round_shape(x, y, 1500, reach))
    sensors = joined(sensors, round_shape(x, y, 4000, sensor))
    if (gap != "") add_cage(x, y)
  }

  printf "{\"floor\":{\"width\":%d,\"depth\":%d},\n", side, side
  print "\"robots\":[" robots "],\n\"sensors\":[" sensors "],\n\"fences\":[" fences "]}"
}
