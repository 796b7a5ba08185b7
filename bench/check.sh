# The scripts in test/ read this in. It makes an optimized build of the benchmark, as "$bench".
set -eu
folder=$(mktemp -d)
trap 'rm -r "$folder"' EXIT

bench=$folder/bench
stet build bench/main.stet -o "$bench"

# Each line of input has a name from bench/inputs.stet, a limit in seconds and the counts to expect.
# This checks them with ordinary and upright cuts.
check_inputs() {
  while read -r name seconds expected; do
    for cuts in ordinary upright; do
      echo "$name, $cuts, within $seconds s"
      timeout "$seconds" "$bench" "$name" "$cuts" > "$folder/counts"
      echo "$expected" | diff - "$folder/counts"
    done
  done
}
