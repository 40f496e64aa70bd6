#!/bin/sh
# Flies both sample flights in the built demo.
. test/common.sh

# Every machine has to get these. If one changes, so has every recorded flight.
sample=9b9e9ef185d71491
soaring=32ba4cf6024482c5

build wide demo/main.stet
build narrow demo/main.stet --no-avx512

# Takes the checksum, the number of cores, the build and its options.
fly() {
  expected=$1 cores=$2 name=$3
  shift 3
  found=$(STET_CORES=$cores "$work/$name" "$@")
  echo "$name $* on $cores cores: $found"
  [ "$found" = "$expected" ]
}

fly $sample 1 wide --tile 64 --workers 32
fly $sample 2 wide --tile 24 --workers 3
fly $sample 4 wide --tile 128 --workers 16
fly $sample 4 narrow
fly $soaring 2 wide --soaring --tile 24 --workers 3
fly $soaring 4 wide --soaring --tile 64 --workers 32
fly $soaring 4 narrow --soaring

"$work/wide" --frames 2 --width 16 --height 10 --save "$work/frames"
[ "$(wc -c < "$work/frames/001.ppm")" -eq $((13 + 16 * 10 * 3)) ]
