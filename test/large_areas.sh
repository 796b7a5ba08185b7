#!/bin/sh
# Runs the largest areas through an optimized build. They take about 10 s in all, so the time limit
# only catches work that has grown out of proportion.
set -eu
folder=$(mktemp -d)
trap 'rm -r "$folder"' EXIT

stet build bench/areas/main.stet -o "$folder/areas"
timeout 180 "$folder/areas" > "$folder/timed"
sed 's/, [0-9]* ms$//' "$folder/timed" > "$folder/counts"
diff - "$folder/counts" <<END
mask 5% empty: 47765 rectangles, 8 pieces, 40121 holes
mask 5% empty, upright: 47765 rectangles, 8 pieces, 40121 holes
checkerboard: 500000 rectangles, 500000 pieces, 0 holes
checkerboard, upright: 500000 rectangles, 500000 pieces, 0 holes
separate: 100000 rectangles, 100000 pieces, 0 holes
separate, upright: 100000 rectangles, 100000 pieces, 0 holes
diagonal: 199999 rectangles, 1 pieces, 0 holes
diagonal, upright: 199999 rectangles, 1 pieces, 0 holes
hidden lattice: 1 rectangles, 1 pieces, 0 holes
hidden lattice, upright: 1 rectangles, 1 pieces, 0 holes
END
