#!/bin/sh
# Compares scenes whose objects have sizes with the plain drawing, on real threads and vectors.
set -e

work=$(mktemp -d)
trap 'rm -rf "$work"' EXIT
stet build tests/compare.stet -o "$work/compare"
"$work/compare" --sizes
