9 scenes: 8 reachable, 1 unreachable, 0 undecided.
Found 8 states, with rounding nearest.

Dead scenes
  s8 (line 18)
    It requires trust < 100. The closest a player comes is trust 100.
    Whether rounding is the cause couldn't be decided.

Scenes where a player gets stuck
  s7 (line 16)
    Every player is stuck here.
