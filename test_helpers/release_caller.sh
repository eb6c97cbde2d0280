#!/bin/sh
# Releases the program on standard input from a project of its own, and then runs it. A caller's
# release proves the package's claims again, and can refuse one that's proved here.
set -e

package=$PWD
program=$(cat)
work=$(mktemp -d)
trap 'rm -rf "$work"' EXIT
stet new "$work/caller" tool empty >&2
cd "$work/caller"
stet add "$package" factory/lottrace >&2
printf '%s\n' "$program" > src/main.stet
stet release >&2
out/main
