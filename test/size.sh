#!/bin/sh
# Runs the built program on stories that are crowded or long, and replays their routes.
set -eu
. "$(dirname "$0")/helpers.sh"

# Writes a story of $1 scenes and $2 traits. Rounding down stops a trait at 97, so `best` is dead.
write_story() {
  awk -v scenes="$1" -v traits="$2" 'BEGIN {
    print "rounding down"
    for (t = 0; t < traits; t++) print "trait t" t " 0..100 starts 50"
    for (s = 0; s < scenes; s++) {
      print "scene s" s
      printf "choice up -> s%d: t%d +30%%, t%d -%d%%\n", s + 1, s % traits, (s + 1) % traits, 2 + s % 7
      printf "choice down -> s%d: t%d -%d%%\n", s + 1, (s + 2) % traits, 5 + s % 23
      printf "choice on -> s%d: t0 +%d%%\n", s + 1, 30 - s % 11
    }
    print "scene s" scenes "\nchoice a -> good\nchoice b -> best"
    print "ending good\nending best requires t0 >= 98"
  }' > story
}

# Plays the route in the report by the story's own lines, and compares each step with what's printed.
replay() {
  awk '
    NR == FNR {
      line[FNR] = $0
      if ($1 == "trait") value["t" traits++] = $5
      if ($1 == "scene") scene = $2
      scene_of[FNR] = scene
      next
    }
    $1 == "start" { here = "s0" }
    $4 == "->" {
      number = $3 + 0
      if (scene_of[number] != here) exit 1
      count = split(line[number], word, /[ :,%]+/)
      here = word[4]
      for (w = 5; w < count; w += 2) {
        percent = word[w + 1] + 0
        old = value[word[w]]
        value[word[w]] = old + int((percent > 0 ? 100 - old : old) * percent / 100)
      }
      expected = "    \"" word[2] "\" (line " number ") -> " here ":"
      for (t = 0; t < traits; t++) expected = expected (t ? "," : "") " t" t " " value["t" t]
      if ($0 != expected) { print "expected" expected; exit 1 }
    }
    END { if (here != "good") exit 1 }
  ' story out
}

write_story 30 3
expect_exit 1 story
grep -q '^33 scenes: 32 reachable, 1 unreachable, 0 undecided' out
grep -q 'The closest a player comes is t0 97,' out
grep -q 'Rounding is the cause' out
replay

write_story 200 8
expect_exit 3 story --max-states 20000
grep -q '^203 scenes: 202 reachable, 0 unreachable, 1 undecided' out
replay

write_story 100000 2
expect_exit 3 story --max-states 20
grep -q '^100,003 scenes: 100,002 reachable, 0 unreachable, 1 undecided' out
replay

# By default, 100,000 scenes get 500 states each. Only the first 33 of these can be reached.
write_story 30 3
awk 'BEGIN { for (n = 33; n < 100000; n++) print "ending spare" n }' >> story
expect_exit 1 story
grep -q '^The state limit of 500 was hit' out
replay
