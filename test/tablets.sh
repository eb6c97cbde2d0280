#!/bin/sh
# Grades about 3 million records for 500 suspects on several numbers of threads, with machines that
# are cleaned after every fifth use, and with ones that never are. Each suspect is in five batches.
set -e

work=$(mktemp -d)
trap 'rm -r "$work"' EXIT
stet build bench/tablets.stet -o "$work/tablets"

for uses in 5 1000000; do
  for threads in 1 3 8; do
    STET_CORES=$threads "$work/tablets" 500000 $uses > "$work/$threads.txt"
    grep -qx '2500 material' "$work/$threads.txt"
    diff "$work/1.txt" "$work/$threads.txt"
  done
done

"$work/tablets" 1700000 5 > "$work/full.txt"
for line in '2500 material' '40482 carryover' '1640968 out_of_order' 'digest f689f863ced5ae15'; do
  grep -qx "$line" "$work/full.txt"
done
