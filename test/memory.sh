#!/bin/sh
# A long flight needs no more memory than its first laps.
set -e

work=$(mktemp -d)
trap 'rm -rf "$work"' EXIT
stet build tests/long_flight.stet -o "$work/long_flight"

# Each core has buffers of its own, so the limits are for a fixed number of them.
STET_CORES=2 "$work/long_flight"
