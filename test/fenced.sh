#!/bin/sh
# Plans with many lengths of fence have to be drawn quickly.
set -eu
. "$(dirname "$0")/helpers.sh"

# Takes a plan's settings and a scale.
draw() { draw_within 20 "$1" --scale "$2"; }

# Prints the processor time of that drawing, in seconds.
seconds_to_draw() {
  used=$(draw "$@" && times) || return 1
  echo "$used" | awk -F '[ms]' 'NR == 2 { print 60 * $1 + $2 }'
}

# Takes the shared settings, and then the size and scale of a small plan and of one with 9 times as
# much in it, on as many pixels. That may take 9 times as long, and the limit is 27, since timing is
# rough. Work that grows with the square of the plan takes up to 81 times as long.
expect_linear() {
  small=$(seconds_to_draw "$1 $2" "$3") || return 1
  large=$(seconds_to_draw "$1 $4" "$5") || return 1
  awk "BEGIN { exit !($large <= 27 * $small) }" ||
    { echo "$1 $4: $small s grew to $large s" >&2; return 1; }
}

cages="reach=1800 fence=cages start=2000"

code=0
draw "guard=360 door=1000" 15 || code=1
draw "$cages across=10 side=70000" 200 || code=1
for door in 0 1000; do
  for order in forward backward loose; do
    listing="door=$door order=$order"
    expect_linear "$listing" guard=60 30 guard=540 30 || code=1
    expect_linear "$cages $listing" "across=3 side=21000" 105 "across=9 side=63000" 315 || code=1
  done
done
exit $code
