#!/bin/sh
# Releases README.md's example as a caller would, and checks that it prints what README.md shows.
# slow/every_question.sh covers the questions that it doesn't ask.
set -e
. test_helpers/programs.sh

shown() { sed -n "/^\`\`\`$1\$/,/^\`\`\`\$/p" README.md | sed '1d; $d'; }

# It has to be the program that demo/recall.tests checks, apart from how it names the package.
sed -n 's|^import lottrace|import factory/lottrace|; /^import/,$p' demo/recall.stet > "$work/demo"
shown stet | diff - "$work/demo"

shown stet | test_helpers/release_caller.sh > "$work/printed"
shown text | diff - "$work/printed"
