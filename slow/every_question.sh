#!/bin/sh
# Releases a caller that asks every question, since a release only proves the claims that it needs.
set -e

caller=slow/every_question.stet
types='Records|History|Trace|Grades|Chains|Ancestry'
for method in $(sed -nE "s/^pub [a-z ]*fn ($types)(\.[a-z_]+\().*/\2/p" src/*.stet); do
  grep -qF "$method" $caller || { echo "$caller never calls $method)"; exit 1; }
done

printed=$(mktemp)
trap 'rm "$printed"' EXIT
sed 's|^import lottrace|import factory/lottrace|' $caller |
  test_helpers/release_caller.sh > "$printed"
diff - "$printed" <<'END'
true 7 3
[gap has no record of being received or made] [gap was reworked into C]
[T was reworked into D]
unverified ["A", "B"] ["T", "D"]
["S"] [S was mixed into A, A shared press with B]
S was mixed into A
["B"] ["S", "A"]
true true
[carryover] [S was mixed into A, A shared press with B]
["D"] false
[] []
["S"] []
["S"] []
END
