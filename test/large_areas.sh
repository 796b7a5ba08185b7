#!/bin/sh
# The largest areas. Each takes about a second, so the limits only catch work that has grown out of
# proportion.
. bench/check.sh
check_inputs <<END
speckled 18 47765 rectangles, 170405 inward corners, 82527 chords, 40121 holes, 8 pieces
checkerboard 18 500000 rectangles, 0 inward corners, 0 chords, 0 holes, 500000 pieces
separate 18 100000 rectangles, 0 inward corners, 0 chords, 0 holes, 100000 pieces
diagonal 18 199999 rectangles, 199998 inward corners, 0 chords, 0 holes, 1 pieces
hidden-lattice 18 1 rectangles, 0 inward corners, 0 chords, 0 holes, 1 pieces
END
