#!/bin/sh
# Grades about 3 million records for 500 suspects on several numbers of threads, with machines that
# are cleaned after every fifth use, and with ones that never are. Each suspect is in five batches.
set -e
. test_helpers/programs.sh
build bench/tablets.stet

for uses in 5 1000000; do
  same_on_any_threads 500000 $uses
  printed '2500 material'
done

run 1700000 5
printed '2500 material' '40482 carryover' '1640968 out_of_order' 'digest f689f863ced5ae15'
