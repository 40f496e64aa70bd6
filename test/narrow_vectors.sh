#!/bin/sh
# A processor without AVX-512 runs other versions of the vector code, and has to get the checksums
# that test/flight.sh and test/see_through.sh do, and the first one's plain drawings.
set -e

work=$(mktemp -d)
trap 'rm -rf "$work"' EXIT
stet build demo/main.stet --no-avx512 -o "$work/flight"
[ "$("$work/flight")" = 9b9e9ef185d71491 ]
[ "$("$work/flight" --soaring)" = 32ba4cf6024482c5 ]

stet build tests/compare.stet --no-avx512 -o "$work/compare"
"$work/compare"
