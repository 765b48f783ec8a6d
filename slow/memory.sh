#!/bin/sh
# Runs the built program on large stories with a dead scene, which makes it play them again without
# rounding. With few states kept, that has to fit in little memory too.
#
# Peak memory depends on the machine, so run this by hand: PROGRAM=tmp/storystat slow/memory.sh
set -eu
story=$(mktemp)
trap 'rm "$story"' EXIT

# Writes a story of 20,000 scenes, any of which can end the game.
write_story() {
  awk 'BEGIN {
    scenes = 20000
    for (t = 0; t < 2; t++) print "trait t" t " 0..100 starts 50"
    for (s = 0; s < scenes; s++) {
      print "scene s" s
      printf "choice up -> s%d: t0 +%d%%, t1 -%d%%\n", s + 1, 20 + s % 11, 2 + s % 7
      printf "choice down -> s%d: t0 -%d%%, t1 +%d%%\n", s + 1, 5 + s % 23, 10 + s % 13
      print "choice quit -> over"
    }
    print "ending s" scenes "\nending over\nending lost"
  }' > "$story"
}

check() {
  python3 - "$PROGRAM" "$story" <<'END'
import resource, subprocess, sys
run = subprocess.run(sys.argv[1:] + ["--max-states", "5"], capture_output=True, text=True)
assert run.returncode == 1 and "It would be dead without rounding too" in run.stdout
megabytes = resource.getrusage(resource.RUSAGE_CHILDREN).ru_maxrss >> 10
print(megabytes, "MB")
sys.exit(megabytes > 400)
END
}

write_story
check
