# What the scripts in this folder share. It has no #! line, so it isn't run as a test itself.

# Takes an exit code and then the program's arguments. Leaves the report in the file `out`.
expect_exit() {
  wanted=$1
  shift
  code=0
  "$PROGRAM" "$@" > out || code=$?
  [ "$code" = "$wanted" ] || { echo "expected $wanted, but exited with $code: $*"; exit 1; }
}

# Writes to the file `story` one of the largest stories in which every cause has to be told. It has
# 400 choices and up to 100 scenes. Its eight traits are always equal, so no player beats another,
# and each of its 56 goals sets a different two against each other. Takes settings as NAME=VALUE:
#   range, start  of every trait
#   percents      how many of a scene's eight choices have percentages, where the rest have points
#   scale, drift  a change's size is multiplied by `scale`, and grows by `drift` in each scene
#   goals         `endings` that have requirements, or `choices` that have an `if`
#   ceiling       what a goal allows of its second trait, while it asks a point more of its first
#   exact         if it's 1, half of the goals ask only as much of the first, so they can be met
write_rivals() {
  awk 'END {
    print "rounding down"
    for (t = 0; t < 8; t++) print "trait t" t " " range " starts " start
    for (s = 0; s < 43; s++) {
      print "scene s" s
      for (c = 0; c < 8; c++) {
        size = scale * (1 + (s * 7 + c * 13) % 60) + drift * s
        change = (c % 2 ? "+" : "-") size (c < percents ? "%" : "")
        line = "choice on -> s" (s + 1) ":"
        for (t = 0; t < 8; t++) line = line (t ? "," : "") " t" t " " change
        print line
      }
    }
    print "scene s43"
    for (a = 0; a < 8; a++) for (b = 0; b < 8; b++) if (a != b) {
      needs = "t" a " >= " (exact && a > b ? ceiling : ceiling + 1) " and t" b " <= " ceiling
      print "choice end -> " (goals == "endings" ? "e" a b : "end if " needs)
      endings = endings "ending e" a b " requires " needs "\n"
    }
    printf "%s", goals == "endings" ? endings : "ending end\n"
  }' scale=1 drift=0 exact=0 "$@" /dev/null > story
}
