#!/bin/sh
# Ordinary tests run parallel loops in order, so only a built program shows that threads agree.
set -e

work=$(mktemp -d)
trap 'rm -r "$work"' EXIT
stet build bench/main.stet -o "$work/bench"

for threads in 1 2 3 8; do
  STET_CORES=$threads "$work/bench" 3000000 > "$work/$threads.txt"
  grep -q '^digest ' "$work/$threads.txt"
  diff "$work/1.txt" "$work/$threads.txt"
done

"$work/bench" 5000000 | grep -qx 'digest f87c8dc72da00ed6'
