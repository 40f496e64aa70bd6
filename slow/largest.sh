#!/bin/sh
# Draws the largest image, 100,000 layers, and textures of up to 2^30 texels. This needs about 14 GB
# of memory, so the gate doesn't run it. Run it from the project's top.
. test/common.sh

build largest tests/largest.stet
"$work/largest"
