#!/bin/sh
# Compares scenes whose objects have sizes with the plain drawing.
. test/common.sh

compare resized
