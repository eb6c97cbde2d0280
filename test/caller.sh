#!/bin/sh
# Releases README.md's first example from a project of its own. A caller's release proves the
# package's claims again, and can refuse one that's proved here.
set -e

package=$PWD
work=$(mktemp -d)
trap 'rm -rf "$work"' EXIT
stet new "$work/caller" tool empty
cd "$work/caller"
stet add "$package" factory/lottrace

sed -n '/^```stet$/,$p' "$package/README.md" | sed '1d; /^```$/,$d' > src/main.stet
stet release
out/main > printed.txt
diff - printed.txt <<'END'
["tablets-A"]
["tablets-B"]
[]
starch-2 has no record of being received or made
END
