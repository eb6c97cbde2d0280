#!/bin/sh
# Grades crowded plants, and finds their common ingredients. Each run gets the processor time that
# four cores have in 15 seconds, since the clock would also count the other scripts.
set -e
. test_helpers/programs.sh
build bench/crowds.stet

export STET_CORES=4
ulimit -t 60
run mixes 5000000
printed '0 material, 4998954 carryover, 0 out_of_order'
run rooms 2000000
printed '500 material, 1999500 carryover, 0 out_of_order'
run mixes_back 5000000
printed '1000 common to all'
run rooms_back 1000000
printed '1000000 common to all'
