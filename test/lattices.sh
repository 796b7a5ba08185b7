#!/bin/sh
# Shifted lattices of holes. The limits are three times the aims, to allow for a busy machine.
. bench/check.sh
check_inputs <<END
elevenths 15 91727 rectangles, 362909 inward corners, 180637 chords, 90546 holes, 1 pieces
thirteenths 15 77769 rectangles, 307077 inward corners, 152693 chords, 76616 holes, 1 pieces
sheet 30 250989 rectangles, 999700 inward corners, 498787 chords, 249925 holes, 1 pieces
eighths 60 501500 rectangles, 1998001 inward corners, 997501 chords, 499001 holes, 1 pieces
mirrored 60 501500 rectangles, 1998001 inward corners, 997501 chords, 499001 holes, 1 pieces
END
