#!/bin/sh
# Dithered and speckled masks. The limits are twice the aim, to allow for a busy machine.
exec sh bench/patterns/check.sh <<END
speckled 120 47765 rectangles, 170405 inward corners, 82527 chords, 40121 holes, 8 pieces
dithered 120 400361 rectangles, 1596424 inward corners, 797053 chords, 399011 holes, 1 pieces
photo 120 394808 rectangles, 1421407 inward corners, 691245 chords, 335408 holes, 54 pieces
END
