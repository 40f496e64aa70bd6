#!/bin/sh
# Flies the whole sample flight in the built demo, on real threads.
set -e

work=$(mktemp -d)
trap 'rm -rf "$work"' EXIT
stet build demo/main.stet -o "$work/flight"
stet build tests/compare.stet -o "$work/compare"

"$work/compare"

# Every machine has to get this checksum. If it changes, so has every recorded flight.
for run in "1 64 32" "2 24 3" "4 128 16"; do
  set -- $run
  checksum=$(STET_CORES=$1 "$work/flight" --tile "$2" --workers "$3")
  echo "cores, tile size and workers $run: $checksum"
  [ "$checksum" = 9b9e9ef185d71491 ]
done

"$work/flight" --frames 2 --width 16 --height 10 --save "$work/frames"
[ "$(wc -c < "$work/frames/001.ppm")" -eq $((13 + 16 * 10 * 3)) ]
