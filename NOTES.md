# Notes

## Open questions about the spec
None.

## Rules that must always hold
1. A change moves a trait by its percentage of the distance left, rounded once, or moves it by its
   points, or sets it. None takes it past its minimum or maximum.
2. If I follow a printed route, I meet the `if` of each choice and get into each scene on it, with
   exactly the trait values shown. A route to a stuck player leaves me with no choice to take.
3. A scene is never called unreachable if some way of playing reaches it, a choice is never called
   dead if some player can take it, and a change is never said to always round to no effect if some
   player would see it work.
4. The state limit never makes a story pass that would fail without it. If it may have hidden the way
   to a scene, the scene is marked undecided, and scenes that it didn't affect still get an answer. A
   scene where a player can get stuck is always listed or marked undecided. A change that's listed
   under a limit would be listed without it too, unless it's marked undecided.
5. Rounding is only blamed for a dead scene or choice that could be reached or taken without it, and
   only cleared of one that couldn't.
6. In a story of up to 100 scenes and 400 choices, a dead scene or choice is told its cause if its
   requirements name at most two traits, each with only floors or only ceilings. Those are the
   requirements of every scene and the `if` of every choice that can lead there, with a scene's own
   requirements, or a choice's own `if` and its target's requirements. The one exception is an answer
   that hangs on a thousandth of the range of a trait that some percentage in the story changes.
7. A story with a loop or another mistake is refused, with the line at fault. That includes a line
   that looks like two because it has a line break between text, a choice with a second `->`, and a
   label with an `if` or a change that names one of the story's traits, even an ignored one.
8. A trait is only left out by `--ignore`, and then the report says so. It uses up none of the state
   limit, and the rules above still hold of the story as it's written.

## Other rules
### Reading a story
- A loop is refused even if no player can get to it.
- Only one mistake is reported. One within a line comes before an unknown scene, a scene with no
  choices or a loop.
- A mistake in the story is refused even if it's about an ignored trait, and comes before a name that
  can't be ignored. Of several such names, the first on the command line is reported.
- A label's words are split as names are, so `what-if` and `so...if` aren't the word `if`, and
  `gold-10` is one name. `: gold + 10` is no change, there or after the arrow, so a label may have it.
  A label's change is refused even if its number is out of range.
- Names are case-sensitive, but the two Unicode spellings of a letter such as "ż" are the same.
- The start scene's requirements apply to the first values.

### The report
- Findings are in the file's order, and one choice's changes are in the order of the traits.
- A route is the first one found, which needn't be the shortest. Where players get stuck, it leads
  to the first of them that was found.
- The closest player is the one with the fewest points missing, added up over the requirements, or
  over the `if` that nobody meets.
- Each change of a choice is judged by itself, so a choice is listed even if its other changes work.
  It's judged on the players who can take the choice, if there are any.
- Behind the state limit, a percentage is undecided until it's seen to work for a player who can take
  the choice, unless it can't round to nothing at any value. It's shown with values if it does nothing
  for all who were found and judged, and some have distance left, and otherwise as one that
  "couldn't be checked".
- The line that suggests `--ignore` comes whenever the limit is hit, even if nothing is undecided. It
  names an untested trait even if no choice changes it.
- The sample that tells a cause has up to 256 players for each scene. That's cut, to as few as 16,
  where more than about 2,000 scenes at once have choices that lead further on.
- Control characters are printed as U+FFFD: in a label, in the text and the file name that a mistake
  quotes, and in a name that can't be ignored.
