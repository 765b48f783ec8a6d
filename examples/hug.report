3 scenes: 3 reachable, 0 unreachable, 0 undecided.
Found 3 states, with rounding down.
The state limit of 1 was hit in hall (line 7) and 1 other scene.
Some findings may be missing. Raise the limit with --max-states.
Or leave out a trait that nothing tests, with --ignore: trust, fear.

Choices that round to no effect for every player found (undecided)
  "Hug" (line 8): trust +10% does nothing at trust 96

Choices that couldn't be checked within the state limit (undecided)
  "Rest" (line 9): fear -10%

Routes to endings
  home (line 11)
    start in gate: trust 0, fear 0
    "Swear" (line 5) -> hall: trust 96, fear 0
    "Hug" (line 8) -> home: trust 96, fear 0
