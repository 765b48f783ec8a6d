#!/bin/sh
# Runs the built program on large stories with points, locks, dead choices and stuck players.
set -eu

check() {
  code=0
  "$PROGRAM" story "$@" > out || code=$?
  [ "$code" = 1 ] || { echo "expected 1, but exited with $code"; exit 1; }
}

# The slowest story known in which every cause has to be told. It's like the one in causes.sh, but
# most of its choices have points, and its 56 dead choices each set a different two traits
# against each other.
awk 'BEGIN {
  print "rounding down"
  for (t = 0; t < 8; t++) print "trait t" t " 0..300 starts 150"
  for (s = 0; s < 43; s++) {
    print "scene s" s
    for (c = 0; c < 8; c++) {
      line = "choice on -> s" (s + 1) ":"
      change = (c % 2 ? "+" : "-") (1 + (s * 7 + c * 13) % 60) (c < 2 ? "%" : "")
      for (t = 0; t < 8; t++) line = line (t ? "," : "") " t" t " " change
      print line
    }
  }
  print "scene s43"
  for (a = 0; a < 8; a++) for (b = 0; b < 8; b++) if (a != b) {
    print "choice end -> end if t" a " >= 181 and t" b " <= 180"
  }
  print "ending end"
}' > story
check
grep -q '^    Only dead choices lead here' out
[ "$(grep -A2 '^  "end"' out | grep -c 'It would be dead without rounding too')" = 56 ]
grep -q '^    Every player is stuck here' out

# Each of 100,000 scenes has a dead choice. Whoever ends with an empty purse is stuck.
awk 'BEGIN {
  print "trait gold 0..9 starts 0\ntrait key 0..1 starts 0"
  for (s = 0; s < 100000; s++) {
    print "scene s" s
    print "choice work -> s" (s + 1) " if gold < 5: gold +1"
    print "choice pay -> s" (s + 1) " if gold >= 1: gold -1, key = " (s % 2)
    print "choice bribe -> s" (s + 1) " if gold > 5: gold -5"
  }
  print "scene s100000\nchoice sail -> home if gold >= 1\nending home"
}' > story
check
[ "$(grep -c '^    It needs gold > 5\. ' out)" = 100000 ]
sed -n '/^Scenes where a player gets stuck/,/^$/p' out > stuck
[ "$(grep -c ' -> s' stuck)" = 100000 ]
grep -q ' -> s100000: gold 0,' stuck
