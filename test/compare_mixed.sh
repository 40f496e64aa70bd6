#!/bin/sh
# Compares the soaring flight and scenes that have see-through things with the plain drawing.
. test/common.sh

compare mixed
