#!/bin/sh
# Plans with many lengths of fence have to be drawn quickly. It counts processor time, so that other
# work on the machine matters little.
set -eu

here=$(dirname "$0")
cp "$here/../examples/speeds.csv" .

# Draws the plan that fenced.awk makes from these settings, and stops after 20 s of processor time.
draw() {
  scale=$1
  shift
  awk $(printf -- '-v %s ' "$@") -f "$here/fenced.awk" > plan.json
  (ulimit -t 20; "$PROGRAM" plan.json speeds.csv --scale "$scale" --out map.ppm) ||
    { echo "$*: not drawn in time" >&2; return 1; }
}

code=0
draw 15 layout=round size=360 door=1 || code=1
draw 200 layout=hall size=10 door=0 || code=1
exit $code
