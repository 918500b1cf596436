#!/bin/sh
# A hall has to be mapped at the default scale within 30 s on four cores. It counts processor time,
# so that other work on the machine matters little. The limit is for the optimized build, which
# `stet test --thorough --scripts` makes.
set -eu

here=$(dirname "$0")
cp "$here/../examples/speeds.csv" .

# Takes an awk script and its settings, and draws the plan that it makes.
draw() {
  script=$1
  shift
  awk $(printf -- '-v %s ' "$@") -f "$here/$script" > plan.json
  (ulimit -t 120; "$PROGRAM" plan.json speeds.csv --out map.ppm) ||
    { echo "$*: not drawn in time" >&2; return 1; }
}

code=0

# Outlines that are far from a pixel mustn't slow it, whether they're reaches or sensors.
draw cells.awk reach=360 || code=1
draw cells.awk sensor=1440 || code=1
draw cells.awk side=100000 reach=360 sensor=360 gap=0 || code=1

# Nor must fences that are out of its way, when a robot's nearest fences don't hide it by themselves.
draw cells.awk gap=20 || code=1
draw cells.awk gap=2 || code=1
draw hall.awk side=75000 layout=yard || code=1
exit $code
