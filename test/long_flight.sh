#!/bin/sh
# A long flight needs no more memory than its first laps.
. test/common.sh

build long_flight tests/long_flight.stet

# Each core has buffers of its own, so the limits are for a fixed number of them.
export STET_CORES=2
"$work/long_flight"
"$work/long_flight" --soaring
