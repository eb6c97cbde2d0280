#!/bin/sh
# Traces a deep history on several numbers of threads. Each run checks every verdict.
set -e
. test_helpers/programs.sh
build bench/main.stet

same_on_any_threads 3000000
printed 'digest .*'

run 5000000
printed 'digest f87c8dc72da00ed6'
