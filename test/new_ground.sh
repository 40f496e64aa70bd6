#!/bin/sh
# A flight doesn't keep room for all the ground that it has seen.
. test/common.sh

build new_ground tests/new_ground.stet

# Each core has buffers of its own, so the limits are for a fixed number of them.
export STET_CORES=2
for workers in 32 200 1000; do
  "$work/new_ground" --workers "$workers"
  "$work/new_ground" --workers "$workers" --high
  "$work/new_ground" --workers "$workers" --see-through
done
