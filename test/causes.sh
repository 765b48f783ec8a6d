#!/bin/sh
# Runs the built program on large stories in which every dead ending has to be told its cause.
set -eu
. "$(dirname "$0")/helpers.sh"

cleared='It would be dead without rounding too'

# Every change is a percentage.
write_rivals range=0..100 start=50 percents=8 goals=endings ceiling=60
expect_exit 1 story
grep -q '^100 scenes: 44 reachable, 56 unreachable' out
[ "$(grep -c "$cleared" out)" = 56 ]

# No percentage changes any trait, in the widest range. Each dead ending is missed by one point, and
# each live one is met exactly.
write_rivals range=-32768..32767 start=0 percents=0 scale=67 drift=1 \
  goals=endings ceiling=6000 exact=1
expect_exit 1 story
grep -q '^100 scenes: 72 reachable, 28 unreachable' out
[ "$(grep -c "$cleared" out)" = 28 ]
