#!/bin/sh
# No lattice or noisy mask may take much longer than an unshifted lattice of its size.
set -eu
folder=$(mktemp -d)
trap 'rm -r "$folder"' EXIT

stet build bench/drawn/main.stet -o "$folder/drawn"
timeout 300 "$folder/drawn" 1
