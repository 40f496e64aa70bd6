#!/bin/sh
# Flies the soaring flight, and compares see-through scenes with the plain drawing, on real threads.
set -e

work=$(mktemp -d)
trap 'rm -rf "$work"' EXIT
stet build demo/main.stet -o "$work/flight"
stet build tests/compare.stet -o "$work/compare"

"$work/compare" --see-through

# Every machine has to get this checksum too.
for run in "2 24 3" "4 64 32"; do
  set -- $run
  checksum=$(STET_CORES=$1 "$work/flight" --soaring --tile "$2" --workers "$3")
  echo "cores, tile size and workers $run: $checksum"
  [ "$checksum" = 32ba4cf6024482c5 ]
done
