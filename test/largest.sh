#!/bin/sh
# Draws the largest map, of the largest floor, from a table of 100,000 rows.
set -eu

cat > plan.json <<'JSON'
{
  "floor": {"width": 1000000, "depth": 1000000},
  "robots": [{"circle": {"centre": [500000, 500000], "radius": 300000}}],
  "fences": [[[-1000000, 950000], [1000000, 950000]]],
  "sensors": [{"circle": {"centre": [0, 0], "radius": 1000000}}]
}
JSON
awk 'BEGIN { print "distance_mm,speed_mm_s"; for (i = 0; i < 100000; i++) print 2 * i "," i }' > table.csv

# The map is counted and not kept, since it's over 300 MB.
{ "$PROGRAM" plan.json table.csv --scale 100 --out /dev/stdout; echo $? > code; } | {
  read -r magic
  read -r width height
  read -r depth
  test "$magic $depth" = "P6 255"
  test "$width" -gt 10000
  test "$height" -gt 10000
  test "$(wc -c)" -eq $((width * height * 3))
}
test "$(cat code)" -eq 0
