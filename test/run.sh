#!/bin/sh
# Runs the built program, $PROGRAM, on the example, and checks the PPM file, some of its pixels and
# what README.md says of the report.
set -eu

examples=$(dirname "$0")/../examples
cp "$examples/cell.json" "$examples/speeds.csv" .

"$PROGRAM" cell.json speeds.csv --out map.ppm
set -- $(head -n 3 map.ppm)
test "$1 $4" = "P6 255"
test "$(wc -c < map.ppm)" -eq $(($(head -n 3 map.ppm | wc -c) + $2 * $3 * 3))

# Checks the color at a point. The floor's bottom left is at pixel (110, 840), at 10 mm to a pixel.
width=$2
header_size=$(head -n 3 map.ppm | wc -c)
expect_color() {
  at=$((header_size + 3 * ((839 - $2 / 10) * width + 110 + $1 / 10)))
  found=$(od -An -tx1 -j "$at" -N 3 map.ppm | tr -d ' ')
  test "$found" = "$3" || { echo "($1, $2) is $found, not $3" >&2; exit 1; }
}
expect_color 3600 5200 7d121e   # in the first robot's reach
expect_color 8200 4400 7d121e   # in the second's
expect_color 8200 3850 be2a2e   # nearer than the table's first row
expect_color 5500 300 b4f0b0    # beyond its last row, seen by the first sensor
expect_color 8200 900 b4f0b0    # and by the second
expect_color 1200 900 be2a2e    # as far off, but seen by neither
expect_color 6030 7200 16191f   # on the fence
expect_color 3000 7640 d3d6db   # behind it, between the hatching's lines
expect_color 3060 7640 7b828d   # and on one of them

# The report is the one that README.md shows.
"$PROGRAM" cell.json speeds.csv --walk > report
sed -n '/^    robots\[0\]: ok$/,/^    WARN$/s/^    //p' "$examples/../README.md" | cmp - report

# On standard output it comes after the map, and if it can't be printed the map is still saved.
"$PROGRAM" cell.json speeds.csv --walk --out /dev/stdout | cat > both
cat map.ppm report | cmp - both
code=0
"$PROGRAM" cell.json speeds.csv --walk --out unreported.ppm > /dev/full 2> err || code=$?
test "$code" -eq 101
cmp map.ppm unreported.ppm

# A table that's faster nearer is rejected, and no map is made.
echo 3000,1599 >> speeds.csv
code=0
"$PROGRAM" cell.json speeds.csv --out rejected.ppm 2> err || code=$?
test "$code" -eq 1
grep -qF '1600 mm/s at 2800 mm is higher than 1599 mm/s at 3000 mm' err
test ! -e rejected.ppm
