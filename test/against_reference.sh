#!/bin/sh
# Traces large histories that are shuffled, tangled and oddly named, on several numbers of threads.
# Each run checks its own answers, and they all have to choose the same chains.
set -e

work=$(mktemp -d)
trap 'rm -r "$work"' EXIT
stet build test/helpers/against_reference.stet -o "$work/check"

for seed in 1 2; do
  for threads in 1 2 3 8; do
    STET_CORES=$threads "$work/check" $seed > "$work/$threads.txt"
    grep -q '^digest ' "$work/$threads.txt"
    diff "$work/1.txt" "$work/$threads.txt"
  done
done
