#!/bin/sh
# Flights that have to take seconds do.
set -e

work=$(mktemp -d)
trap 'rm -rf "$work"' EXIT
stet build tests/speed.stet -o "$work/speed"
"$work/speed"
