#!/bin/sh
# Traces large histories that are shuffled, tangled and oddly named, on several numbers of threads.
# Each run checks its own answers, and they all have to choose the same chains.
set -e
. test_helpers/programs.sh
build test_helpers/against_reference.stet

for seed in 1 2; do
  same_on_any_threads $seed
  printed 'digest .*'
done
