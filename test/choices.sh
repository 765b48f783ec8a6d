#!/bin/sh
# Runs the built program on large stories with points, locks, dead choices and stuck players.
set -eu
. "$(dirname "$0")/helpers.sh"

# Points are mixed with percentages, and the goals are choices. This is the slowest story known in
# which every cause has to be told.
write_rivals range=0..300 start=150 percents=2 goals=choices ceiling=180
expect_exit 1 story
grep -q '^    Only dead choices lead here' out
[ "$(grep -A2 '^  "end"' out | grep -c 'It would be dead without rounding too')" = 56 ]
grep -q '^    Every player is stuck here' out

# Each of 100,000 scenes has a dead choice. Whoever ends with an empty purse is stuck.
awk 'BEGIN {
  print "trait gold 0..9 starts 0\ntrait key 0..1 starts 0"
  for (s = 0; s < 100000; s++) {
    print "scene s" s
    print "choice work -> s" (s + 1) " if gold < 5: gold +1"
    print "choice pay -> s" (s + 1) " if gold >= 1: gold -1, key = " (s % 2)
    print "choice bribe -> s" (s + 1) " if gold > 5: gold -5"
  }
  print "scene s100000\nchoice sail -> home if gold >= 1\nending home"
}' > story
expect_exit 1 story
[ "$(grep -c '^    It needs gold > 5\. ' out)" = 100000 ]
sed -n '/^Scenes where a player gets stuck/,/^$/p' out > stuck
[ "$(grep -c ' -> s' stuck)" = 100000 ]
grep -q ' -> s100000: gold 0,' stuck
