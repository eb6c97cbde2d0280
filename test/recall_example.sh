#!/bin/sh
# README.md's example for recall lists has to be the one that demo/recall.tests checks.
set -e

example() { sed -n '/^fn report_recall/,/^}/p' "$1"; }
shown=$(example README.md)
test -n "$shown"
test "$shown" = "$(example demo/recall.stet)"
