#!/bin/sh
# As test/memory.sh, for flights with see-through things.
set -e

work=$(mktemp -d)
trap 'rm -rf "$work"' EXIT
stet build tests/long_flight.stet -o "$work/long_flight"
stet build tests/new_ground.stet -o "$work/new_ground"

STET_CORES=2 "$work/long_flight" --soaring
for workers in 32 200 1000; do
  STET_CORES=2 "$work/new_ground" --workers "$workers" --see-through
done
