# Notes

## Open questions about the spec
None.

## Rules that must always hold
1. If I follow a printed route, I meet the `if` of each choice and get into each scene on it, with
   exactly the trait values shown.
2. A scene is never called unreachable if some way of playing reaches it, and a choice is never
   called dead if some player can take it.
3. If the state limit may have hidden the way to a scene, the scene is marked undecided. Scenes that
   the limit didn't affect still get an answer.
4. A change moves a trait by its percentage of the distance left, rounded once, or moves it by its
   points, or sets it. None takes it past its minimum or maximum.
5. I'm never told that a change always rounds to no effect if some player would see it work. A change
   that's listed under a state limit would be listed without it too, unless it's marked undecided.
   A limit never makes a story pass that would fail without it.
6. Rounding is only blamed for a dead scene or choice that could be reached or taken without it, and
   only cleared of one that couldn't.
7. A story with a loop or another mistake is refused, with the line at fault. So is one with a line
   that looks like two, because a carriage return, a vertical tab, a form feed, U+0085, U+2028 or
   U+2029 has text on both sides.
8. A choice's line with a second `->` is refused, with its line. So is one whose label has an `if` or
   a change that names one of the story's traits, even an ignored one.
9. In a story of up to 100 scenes and 400 choices, a dead scene or choice is told its cause if its
   requirements name at most two traits, each with only floors or only ceilings. Those are the
   requirements of every scene and the `if` of every choice that can lead there, with a scene's own
   requirements, or a choice's own `if` and its target's requirements. The one exception is an answer
   that hangs on a thousandth of a trait's range, and only a trait that some percentage in the story
   changes can leave it undecided.
10. If a player can get stuck in a scene, it's listed or marked undecided, whatever the limit. A route
    that's shown there leaves me with no choice to take.
11. An ignored trait never uses up any of the state limit, and the rules above still hold of the story
    as it's written.
12. A report that leaves out a trait says so. Without `--ignore`, none is left out.

## Other rules
- It's the size of a change that's rounded, and not the new value. A story chooses its rounding, and
  the default is nearest.
- Lowering mirrors raising: `-20%` takes away a fifth of the distance left to the minimum.
- There are up to 8 traits, of 16 bits each.
- The line that suggests `--ignore` comes whenever the limit is hit, even if nothing is undecided. It
  names an untested trait even if no choice changes it.
- The state limit is for each scene. A change that couldn't be checked within it gives exit 3.
- Each change of a choice is judged by itself, so a choice is listed even if its other changes work.
- A choice's percentages are judged on the players who can take it, or if nobody can, on those who
  meet its `if`. Points and set values are never listed as rounding to no effect. Choices in dead
  scenes aren't listed.
- Behind the state limit, a percentage is undecided until it's seen to work for a player who can take the
  choice, unless it can't round to nothing at any value. It's shown with values if it does nothing
  for all who were found and judged, and some have distance left, and otherwise as one that
  "couldn't be checked". Choices in undecided scenes aren't listed.
- A trait that's at its maximum or minimum already hasn't been "rounded to no effect".
- Outside rule 9, rounding's blame is judged on up to 256 players for each scene, whatever the state
  limit. That's cut, to as few as 16, where more than about 2,000 scenes at once have choices that
  lead further on.
- The closest player is the one with the fewest points missing, added up over the requirements, or
  over the `if` that nobody meets.
- A route is the first one found, which needn't be the shortest. Where players get stuck, it leads
  to the first of them that was found. Findings are in the file's order, and one choice's changes
  are in the order of the traits.
- The start scene's requirements apply to the first values.
- Hitting the state limit doesn't change the exit code unless it leaves something undecided.
- Traits and `rounding` come before the first scene. A choice changes a trait at most once: by 1% to
  100%, by 1 to 65535 points, or to a value in its range. A loop is refused even if no player can get
  to it. Only one mistake is reported, and one within a line comes before an unknown scene, a scene
  with no choices or a loop.
- A label's words are split as names are, so `what-if` and `so...if` aren't the word `if`, and
  `gold-10` is one name. `: gold + 10` is no change, there or after the arrow, so a label may have it.
  A label's change is refused even if its number is out of range.
- A mistake in the story is refused even if it's about an ignored trait, and comes before a name that
  can't be ignored. Of several such names, the first on the command line is reported.
- Names are case-sensitive, but the two Unicode spellings of a letter such as "ż" are the same. That
  goes for `--ignore` too.
- Control characters are printed as U+FFFD: in a label, in the text and the file name that a mistake
  quotes, and in a name that can't be ignored.
