#!/bin/sh
# Runs the built program on large stories with a dead scene, which makes it play them again without
# rounding. With few states kept, that has to fit in little memory too.
#
# Peak memory depends on the machine, so run this by hand: PROGRAM=tmp/storystat slow/memory.sh
set -eu
story=$(mktemp)
trap 'rm "$story"' EXIT

# Writes a story of 20,000 scenes and $2 traits, in the shape $1:
#   chain   each scene leads only to the next
#   exits   any scene can also end the game
#   locked  the same, but that ending lets nobody in
#   skips   any scene can also skip half of the story
#   funnel  a short chain, whose last scene has a great many choices
write_story() {
  awk -v shape="$1" -v traits="$2" 'BEGIN {
    scenes = shape == "funnel" ? 20 : 20000
    for (t = 0; t < traits; t++) print "trait t" t " 0..100 starts 50"
    for (s = 0; s < scenes; s++) {
      a = s % traits
      b = (s + 1) % traits
      print "scene s" s
      printf "choice up -> s%d: t%d +%d%%, t%d -%d%%\n", s + 1, a, 20 + s % 11, b, 2 + s % 7
      printf "choice down -> s%d: t%d -%d%%, t%d +%d%%\n", s + 1, a, 5 + s % 23, b, 10 + s % 13
      if (shape == "exits" || shape == "locked") print "choice quit -> over"
      if (shape == "skips" && s < scenes / 2) print "choice skip -> s" (s + scenes / 2)
    }
    for (n = 0; shape == "funnel" && n < 20000; n++) {
      printf "choice quit -> over: t0 %s%d%%, t1 +%d%%\n", n < 10000 ? "+" : "-", 1 + n % 100, 1 + int(n / 100) % 100
    }
    print "ending s" scenes "\nending lost"
    print "ending over" (shape == "locked" ? " requires t0 > 100" : "")
  }' > "$story"
}

check() {
  python3 - "$PROGRAM" "$story" <<'END'
import resource, subprocess, sys
run = subprocess.run(sys.argv[1:] + ["--max-states", "5"], capture_output=True, text=True)
assert run.returncode == 1 and "It would be dead without rounding too" in run.stdout
megabytes = resource.getrusage(resource.RUSAGE_CHILDREN).ru_maxrss >> 10
print(megabytes, "MB")
sys.exit(megabytes > 400)
END
}

code=0
for shape in chain exits locked skips funnel; do
  for traits in 2 8; do
    write_story $shape $traits
    printf '%s, %s traits: ' $shape $traits
    check || code=1
  done
done
exit $code
