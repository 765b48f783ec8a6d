#!/bin/sh
# Runs the built program on an example in Polish, from a file and from a pipe.
set -eu
. "$(dirname "$0")/helpers.sh"
examples=$(dirname "$0")/../examples

expect_exit 1 "$examples/latarnia.story"
diff "$examples/latarnia.report" out

# With the other usual rounding, the secret can be told. Nobody is stuck either, once anyone can be
# her friend.
sed 's/rounding down/rounding nearest/; s/ requires zaufanie >= 80.*//' "$examples/latarnia.story" |
  expect_exit 0 -
grep -q '^7 scenes: 7 reachable' out
