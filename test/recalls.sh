#!/bin/sh
# Runs the full-size recalls on several numbers of threads. The digest covers every answer, and was
# taken from the package's first version, which was plain code on the graph library.
set -e
. test_helpers/programs.sh
build bench/recalls.stet

run 10000000 digest
printed 'digest 5ca66df4d9acab6e'

same_on_any_threads 1000000 digest
printed 'digest 7481571ea9f67eaf'
