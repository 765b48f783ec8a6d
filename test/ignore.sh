#!/bin/sh
# Runs --ignore on large stories, and compares each report with that of a copy cut by hand.
set -eu
. "$(dirname "$0")/helpers.sh"

# Writes a story of $1 scenes that tests only t1 and t3. Of its $2 traits, the others are cut if $3
# is 1, and leave comments so that the lines keep their numbers.
write_story() {
  awk -v scenes="$1" -v traits="$2" -v cut="$3" '
    function is_kept(t) { return !cut || t == 1 || t == 3 }
    function choice(label, s, n,    t, glue) {
      printf "choice %s -> s%d", label, s + 1
      glue = ":"
      for (t = 0; t < traits; t++) {
        if (!is_kept(t) || (s + t + n) % 3 == 0) continue
        printf "%s t%d %s%d%%", glue, t, (t + n) % 2 ? "+" : "-", 3 + (7 * s + 5 * t + n) % 28
        glue = ","
      }
      print ""
    }
    BEGIN {
      print "rounding down"
      for (t = 0; t < traits; t++) print (is_kept(t) ? "" : "# ") "trait t" t " 0..100 starts 50"
      for (s = 0; s < scenes; s++) {
        print "scene s" s
        choice("a", s, 0); choice("b", s, 1); choice("c", s, 2)
      }
      print "scene s" scenes "\nchoice d -> good\nchoice e -> best if t3 >= 20"
      print "ending good\nending best requires t1 >= 98"
    }'
}

# Takes the scenes, the traits, the exit code, the traits to ignore, and then any other options.
compare() {
  write_story "$1" "$2" 0 > story
  write_story "$1" "$2" 1 > cut
  expected_code=$3 ignored=$4
  shift 4

  expect_exit "$expected_code" cut "$@"
  mv out by_hand

  for name in $ignored; do set -- --ignore "$name" "$@"; done
  expect_exit "$expected_code" "$@" story
  [ "$(sed -n 3p out)" = "Ignoring $(echo "$ignored" | sed 's/ /, /g')." ]
  sed 3d out | cmp - by_hand
}

# Two traits of 0..100 have 10,201 combinations, so the limit is only hit if another is followed.
compare 60 4 1 "t0 t2" --max-states 10201
grep -q '^63 scenes: 62 reachable, 1 unreachable, 0 undecided' out

compare 100000 8 3 "t0 t2 t4 t5 t6 t7" --max-states 5
grep -q '^The state limit of 5 was hit' out
