#!/bin/sh
# Plans with many lengths of fence have to be drawn quickly. It counts processor time, so that other
# work on the machine matters little.
set -eu

here=$(dirname "$0")
cp "$here/../examples/speeds.csv" .

# Draws the plan that fenced.awk makes from these settings, and stops after 20 s of processor time.
draw() {
  scale=$1
  shift
  awk $(printf -- '-v %s ' "$@") -f "$here/fenced.awk" > plan.json
  (ulimit -t 20; "$PROGRAM" plan.json speeds.csv --scale "$scale" --out map.ppm) ||
    { echo "$*: not drawn in time" >&2; return 1; }
}

# Prints the processor time of that drawing, in seconds.
seconds_to_draw() {
  used=$(draw "$@" && times) || return 1
  echo "$used" | awk -F '[ms]' 'NR == 2 { print 60 * $1 + $2 }'
}

# Takes the settings, and then the scale and size of a small plan and of one with 9 times as much in
# it, on as many pixels. That may take 9 times as long, and the limit is 27, since timing is rough.
# Work that grows with the square of the plan takes up to 81 times as long.
expect_linear() {
  small=$(seconds_to_draw $2 $1) || return 1
  large=$(seconds_to_draw $3 $1) || return 1
  awk "BEGIN { exit !($large <= 27 * $small) }" ||
    { echo "$1: $small s grew to $large s" >&2; return 1; }
}

code=0
draw 15 layout=round size=360 door=1 || code=1
draw 200 layout=hall size=10 door=0 || code=1
for door in 0 1; do
  for order in forward backward loose; do
    expect_linear "layout=round door=$door order=$order" "30 size=60" "30 size=540" || code=1
    expect_linear "layout=hall door=$door order=$order" "105 size=3" "315 size=9" || code=1
  done
done
exit $code
