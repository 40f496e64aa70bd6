#!/bin/sh
# A long flight needs no more memory than its first laps, and doesn't keep room for all the ground
# that it has seen.
set -e

work=$(mktemp -d)
trap 'rm -rf "$work"' EXIT
stet build tests/long_flight.stet -o "$work/long_flight"
stet build tests/new_ground.stet -o "$work/new_ground"

# Each core has buffers of its own, so the limits are for a fixed number of them.
STET_CORES=2 "$work/long_flight"
for workers in 32 200 1000; do
  STET_CORES=2 "$work/new_ground" --workers "$workers"
  STET_CORES=2 "$work/new_ground" --workers "$workers" --high
done
