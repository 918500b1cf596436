#!/bin/sh
# A finely drawn reach has to be checked for tangles quickly. Comparing every pair of its 200,000
# edges would take minutes.
set -eu
. "$(dirname "$0")/helpers.sh"

# Draws a round reach on a single pixel. With 1, two corners at its far right are out of order.
draw() {
  awk -v swapped="$1" 'BEGIN {
    count = 200000
    print "{\"floor\":{\"width\":9,\"depth\":9},\"fences\":[],\"sensors\":[],\"robots\":[{\"polygon\":["
    for (at = 0; at < count; at++) {
      corner = !swapped ? at : at == 1 ? 900 : at == 900 ? 1 : at
      angle = 6.283185307 * corner / count
      printf "%s[%d,%d]\n", at ? "," : "", 999000 * cos(angle), 999000 * sin(angle)
    }
    print "]}]}"
  }' > plan.json
  run_within 10 --scale 9 --out "$2"
}

draw 0 map.ppm
test -s map.ppm

code=0
draw 1 tangled.ppm 2> err || code=$?
test "$code" -eq 1
grep -qF '"robots[0]": its outline crosses or touches itself' err
test ! -e tangled.ppm
