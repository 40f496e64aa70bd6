#!/bin/sh
# Flights that have to take seconds do.
. test/common.sh

build speed tests/speed.stet
"$work/speed"
