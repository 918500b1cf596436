#!/bin/sh
# A hall has to be checked within a minute, and the largest floor has to be checked too. It counts
# processor time, so that other work on the machine matters little.
set -eu

here=$(dirname "$0")

# Takes a hall's side and layout, the distance of the table's highest speed, and the exit code,
# the number of lines and the first line that are expected.
expect_report() {
  awk -v side="$1" -v layout="$2" -f "$here/hall.awk" > plan.json
  printf 'distance_mm,speed_mm_s\n500,250\n%d,1000\n' "$3" > speeds.csv
  code=0
  (ulimit -t 60; "$PROGRAM" plan.json speeds.csv --walk) > report || code=$?
  found="$code $(($(wc -l < report))) $(head -n 1 report)"
  test "$found" = "$4 $5 $6" || { echo "$1 $2 $3: $found" >&2; exit 1; }
}

# Each cage with a door is a hiding place.
expect_report 100000 doors 1500 0 201 'robots[0]: ok'
expect_report 100000 doors 999999 4 201 'robots[0]: too near at (3000, 1500), 3031 mm'
expect_report 100000 cages 20000 0 101 'robots[0]: ok'
expect_report 100000 yard 40000 0 101 'robots[0]: ok'
expect_report 200000 doors 1500 0 201 'robots[0]: ok'

# On the largest floor, each cage's box is found among 100,000 others.
awk -v side=200000 -v layout=doors -v spare=100000 -f "$here/hall.awk" > plan.json
printf 'distance_mm,speed_mm_s\n500,250\n1500,1000\n' > speeds.csv
(ulimit -t 60; "$PROGRAM" plan.json speeds.csv --walk) > report
test "$(grep -c '^hiding place: .* (accepted)$' report) $(tail -n 1 report)" = '100 PASS'
