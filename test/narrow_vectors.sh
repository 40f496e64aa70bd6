#!/bin/sh
# A processor without AVX-512 runs other versions of the vector code, and has to get the checksum
# and the plain drawings that test/flight.sh does.
set -e

work=$(mktemp -d)
trap 'rm -rf "$work"' EXIT
stet build demo/main.stet --no-avx512 -o "$work/flight"
[ "$("$work/flight")" = 9b9e9ef185d71491 ]

stet build tests/compare.stet --no-avx512 -o "$work/compare"
"$work/compare"
