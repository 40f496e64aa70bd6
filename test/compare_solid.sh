#!/bin/sh
# Compares the sample flight and solid scenes with the plain drawing.
. test/common.sh

compare solid
