#!/bin/sh
# No lattice or noisy mask may take much longer than an unshifted lattice of its size.
. bench/check.sh
timeout 300 "$bench" drawn 1
