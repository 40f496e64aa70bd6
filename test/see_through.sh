#!/bin/sh
# Compares see-through scenes with the plain drawing, on real threads.
set -e

work=$(mktemp -d)
trap 'rm -rf "$work"' EXIT
stet build tests/compare.stet -o "$work/compare"
"$work/compare" --see-through
