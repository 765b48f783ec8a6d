4 scenes: 4 reachable, 0 unreachable, 0 undecided.
Found 4 states, with rounding nearest.
The state limit of 1 was hit in inn (line 5).
Some findings may be missing. Raise the limit with --max-states.

Undecided choices
  "Take a room" (line 6)

Scenes where a player may get stuck (undecided)
  inn (line 5)

Routes to endings
  morning (line 10)
    start in road: gold 10
    "Walk" (line 3) -> inn: gold 10
    "Take the barn" (line 7) -> bed: gold 10
    "Sleep" (line 9) -> morning: gold 10
