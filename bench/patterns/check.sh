#!/bin/sh
# Each line of input has a pattern's name, a limit in seconds and its counts. This checks them in an
# optimized build, with ordinary and upright cuts.
set -eu
folder=$(mktemp -d)
trap 'rm -r "$folder"' EXIT

stet build bench/patterns/main.stet -o "$folder/patterns" < /dev/null
while read -r name seconds expected; do
  for cuts in ordinary upright; do
    echo "$name, $cuts, within $seconds s"
    timeout "$seconds" "$folder/patterns" "$name" "$cuts" > "$folder/counts"
    echo "$expected" | diff - "$folder/counts"
  done
done
