#!/bin/sh
# A hall of 100 robots, 100 sensors and 2,000 lengths of fence has to be checked within a minute of
# processor time, and so has the largest floor. That limit is for the optimized build, which
# `stet test --thorough --scripts` makes.
set -eu
. "$(dirname "$0")/helpers.sh"

# Takes a hall's settings and the distance of the table's highest speed, and saves the report.
walk() {
  make_plan "reach=1000 sensors=door $1"
  printf 'distance_mm,speed_mm_s\n500,250\n%d,1000\n' "$2" > speeds.csv
  run_within 60 --walk > report
}

# Takes the same, and then the exit code, the number of lines and the first line that are expected.
expect_report() {
  code=0
  walk "$1" "$2" || code=$?
  found="$code $(($(wc -l < report))) $(head -n 1 report)"
  test "$found" = "$3 $4 $5" || { echo "$1 $2: $found" >&2; exit 1; }
}

# Each cage with a door is a hiding place.
doors="fence=cages door=800"
expect_report "side=100000 $doors" 1500 0 201 'robots[0]: ok'
expect_report "side=100000 $doors" 999999 4 201 'robots[0]: too near at (3000, 1500), 3031 mm'
expect_report "side=100000 fence=cages" 20000 0 101 'robots[0]: ok'
expect_report "side=100000 fence=yard" 40000 0 101 'robots[0]: ok'
expect_report "side=200000 $doors" 1500 0 201 'robots[0]: ok'

# On the largest floor, each cage's box is found among 100,000 others.
walk "side=200000 $doors spare_boxes=100000" 1500
test "$(grep -c '^hiding place: .* (accepted)$' report) $(tail -n 1 report)" = '100 PASS'
