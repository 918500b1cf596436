# Prints a square hall for test/walk.sh, with 100 robots, 100 sensors and 2,000 lengths of fence.
#   side=MM       how far it is each way
#   layout=doors  each robot is in a cage of 20 panels, whose door a sensor watches
#   layout=cages  the same, with the cages shut
#   layout=yard   one fence goes round all the robots, far from most of them
#   spare=N       each cage gets a box that accepts 0 mm, after this many boxes that hold nothing

function point(x, y) { return sprintf("[%d,%d]", x, y) }

function circle(x, y, radius) { return "{\"circle\":{\"centre\":" point(x, y) ",\"radius\":" radius "}}" }

function joined(list, item) { return list == "" ? item : list "," item }

# A fence of `panels` lengths along each side of a square, which starts `gap` along the first side.
function square(left, bottom, size, panels, gap,    post, along, posts) {
  posts = point(left + gap, bottom)
  for (post = 1; post <= 4 * panels; post++) {
    along = size * (post % panels) / panels
    if (post < panels || post == 4 * panels) posts = posts "," point(left + along, bottom)
    else if (post < 2 * panels) posts = posts "," point(left + size, bottom + along)
    else if (post < 3 * panels) posts = posts "," point(left + size - along, bottom + size)
    else posts = posts "," point(left, bottom + size - along)
  }
  return "[" posts "]"
}

BEGIN {
  margin = layout == "yard" ? side / 10 : 0
  pitch = (side - 2 * margin) / 10
  if (layout == "yard") fences = square(margin, margin, side - 2 * margin, 500, 0)
  for (cell = 0; cell < 100; cell++) {
    x = margin + pitch * (cell % 10 + 0.5)
    y = margin + pitch * (int(cell / 10) + 0.5)
    robots = joined(robots, circle(x, y, 1000))
    sensors = joined(sensors, circle(x - 2100, y - 2500, 1000))
    boxes = joined(boxes, "[" point(x - 2500, y - 2500) "," point(x + 2500, y + 2500) ",0]")
    if (layout != "yard") fences = joined(fences, square(x - 2500, y - 2500, 5000, 5, layout == "doors" ? 800 : 0))
  }

  printf "{\"floor\":{\"width\":%d,\"depth\":%d},\n", side, side
  if (spare) {
    print "\"accepted\":["
    for (box = 0; box < spare; box++) print "[" point(box, 0) "," point(box, side) "],"
    print boxes "],"
  }
  print "\"robots\":[" robots "],\n\"sensors\":[" sensors "],\n\"fences\":[" fences "]}"
}
