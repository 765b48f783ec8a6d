#!/bin/sh
# Runs the built program on the slowest story known in which every cause has to be told. It has 100
# scenes and 400 choices. Its eight traits are always equal, so no player beats another, and each of
# its 56 dead endings sets a different two against each other.
set -eu

awk 'BEGIN {
  print "rounding down"
  for (t = 0; t < 8; t++) print "trait t" t " 0..100 starts 50"
  for (s = 0; s < 43; s++) {
    print "scene s" s
    for (c = 0; c < 8; c++) {
      line = "choice on -> s" (s + 1) ":"
      change = (c % 2 ? "+" : "-") (1 + (s * 7 + c * 13) % 60) "%"
      for (t = 0; t < 8; t++) line = line (t ? "," : "") " t" t " " change
      print line
    }
  }
  print "scene s43"
  for (a = 0; a < 8; a++) for (b = 0; b < 8; b++) if (a != b) {
    print "choice end -> e" a b
    endings = endings "ending e" a b " requires t" a " >= 61 and t" b " <= 60\n"
  }
  printf "%s", endings
}' > story

code=0
"$PROGRAM" story > out || code=$?
[ "$code" = 1 ]
grep -q '^100 scenes: 44 reachable, 56 unreachable' out
[ "$(grep -c 'It would be dead without rounding too' out)" = 56 ]

# The same with points in the widest range, where no percentage changes any trait. Each dead ending
# is missed by one point, and each live one is met exactly.
awk 'BEGIN {
  for (t = 0; t < 8; t++) print "trait t" t " -32768..32767 starts 0"
  for (s = 0; s < 43; s++) {
    print "scene s" s
    for (c = 0; c < 8; c++) {
      line = "choice on -> s" (s + 1) ":"
      change = (c % 2 ? "+" : "-") (67 * (1 + (s * 7 + c * 13) % 60) + s)
      for (t = 0; t < 8; t++) line = line (t ? "," : "") " t" t " " change
      print line
    }
  }
  print "scene s43"
  for (a = 0; a < 8; a++) for (b = 0; b < 8; b++) if (a != b) {
    print "choice end -> e" a b
    endings = endings "ending e" a b " requires t" a " >= " (6000 + (a < b)) " and t" b " <= 6000\n"
  }
  printf "%s", endings
}' > story

code=0
"$PROGRAM" story > out || code=$?
[ "$code" = 1 ]
grep -q '^100 scenes: 72 reachable, 28 unreachable' out
[ "$(grep -c 'It would be dead without rounding too' out)" = 28 ]
