#!/bin/sh
# Dithered and speckled masks. The limits are twice the aim, to allow for a busy machine.
. bench/check.sh
check_inputs <<END
dithered 120 400361 rectangles, 1596424 inward corners, 797053 chords, 399011 holes, 1 pieces
photo 120 394808 rectangles, 1421407 inward corners, 691245 chords, 335408 holes, 54 pieces
END
