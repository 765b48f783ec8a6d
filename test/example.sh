#!/bin/sh
# Runs the built program on the example in README.md, from a file and from a pipe.
set -eu
examples=$(dirname "$0")/../examples

code=0
"$PROGRAM" "$examples/latarnia.story" > out || code=$?
[ "$code" = 1 ]
diff "$examples/latarnia.report" out

# With the other usual rounding, the secret can be told. Nobody is stuck either, once anyone can be
# her friend.
sed 's/rounding down/rounding nearest/; s/ requires zaufanie >= 80.*//' "$examples/latarnia.story" |
  "$PROGRAM" - > out
grep -q '^7 scenes: 7 reachable' out
