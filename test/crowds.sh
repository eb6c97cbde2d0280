#!/bin/sh
# Grades crowded plants, and finds their common ingredients. Each run gets the processor time that
# four cores have in 15 seconds, since the clock would also count the other scripts.
set -e

work=$(mktemp -d)
trap 'rm -r "$work"' EXIT
stet build bench/crowds.stet -o "$work/crowds"

export STET_CORES=4
ulimit -t 60
"$work/crowds" mixes 5000000 | grep -qx '0 material, 4998954 carryover, 0 out_of_order'
"$work/crowds" rooms 2000000 | grep -qx '500 material, 1999500 carryover, 0 out_of_order'
"$work/crowds" mixes_back 5000000 | grep -qx '1000 common to all'
"$work/crowds" rooms_back 1000000 | grep -qx '1000000 common to all'
