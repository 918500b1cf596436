#!/bin/sh
# A hall has to be mapped at the default scale within the processor time of 30 s on four cores. That
# limit is for the optimized build, which `stet test --thorough --scripts` makes.
set -eu
. "$(dirname "$0")/helpers.sh"

code=0
draw() { draw_within 120 "$1" || code=1; }

watched="reach=1500 sensors=round numbering=column"

# Outlines that are far from a pixel mustn't slow it, whether they're reaches or sensors.
draw "side=75000 $watched reach_corners=360"
draw "side=75000 $watched sensor_corners=1440"
draw "side=100000 $watched reach_corners=360 sensor_corners=360 fence=panels gap=0"

# Nor must fences that are out of its way, when a robot's nearest fences don't hide it alone.
draw "side=75000 $watched fence=panels gap=20"
draw "side=75000 $watched fence=panels gap=2"
draw "side=75000 reach=1000 sensors=door fence=yard"
exit $code
