#!/bin/sh
# Runs the full-size recalls on several numbers of threads. The digest covers every answer, and was
# taken from the package's first version, which was plain code on the graph library.
set -e

work=$(mktemp -d)
trap 'rm -r "$work"' EXIT
stet build bench/recalls.stet -o "$work/recalls"

"$work/recalls" 10000000 digest | grep -qx 'digest 5ca66df4d9acab6e'
for threads in 1 3 8; do
  STET_CORES=$threads "$work/recalls" 1000000 digest | grep -qx 'digest 7481571ea9f67eaf'
done
