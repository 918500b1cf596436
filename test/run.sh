#!/bin/sh
# Runs the built program, $PROGRAM, on the example, and checks that the map is a whole PPM file.
set -eu

examples=$(dirname "$0")/../examples
cp "$examples/cell.json" "$examples/speeds.csv" .

"$PROGRAM" cell.json speeds.csv --out map.ppm
set -- $(head -n 3 map.ppm)
test "$1 $4" = "P6 255"
test "$(wc -c < map.ppm)" -eq $(($(head -n 3 map.ppm | wc -c) + $2 * $3 * 3))

# A table that's faster nearer is rejected, and no map is made.
echo 3000,1599 >> speeds.csv
code=0
"$PROGRAM" cell.json speeds.csv --out rejected.ppm 2> err || code=$?
test "$code" -eq 1
grep -qF '1600 mm/s at 2800 mm is higher than 1599 mm/s at 3000 mm' err
test ! -e rejected.ppm
