#!/bin/sh
# As test/sizes.sh, for a processor without AVX-512.
set -e

work=$(mktemp -d)
trap 'rm -rf "$work"' EXIT
stet build tests/compare.stet --no-avx512 -o "$work/compare"
"$work/compare" --sizes
