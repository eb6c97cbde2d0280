#!/bin/sh
# Releases README.md's first example, as a caller would. slow/every_question.sh covers the rest.
set -e

printed=$(mktemp)
trap 'rm "$printed"' EXIT
sed -n '/^```stet$/,$p' README.md | sed '1d; /^```$/,$d' |
  test_helpers/release_caller.sh > "$printed"
diff - "$printed" <<'END'
["tablets-A"]
["tablets-B"]
[]
starch-2 has no record of being received or made
END
