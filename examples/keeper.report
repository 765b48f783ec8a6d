4 scenes: 3 reachable, 1 unreachable, 0 undecided.
Found 5 states, with rounding down.

Dead scenes
  secret (line 12)
    It requires trust >= 85. The closest a player comes is trust 84.
    Rounding is the cause: without it, a player could get here.

Choices that round to no effect for some players
  "Praise the soup" (line 9): trust +5% does nothing at trust 84

Routes to endings
  road (line 13)
    start in gate: trust 80
    "Help the keeper" (line 5) -> hall: trust 84
    "Leave" (line 10) -> road: trust 84
