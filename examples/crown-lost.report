10 scenes: 9 reachable, 1 unreachable, 0 undecided.
Found 3,474 states, with rounding down.

Dead scenes
  crown (line 40)
    It requires trust >= 70 and honour >= 60. The closest a player comes is trust 70, honour 58.
    It would be dead without rounding too.

Scenes where a player gets stuck
  s9 (line 36)
    Every player is stuck here.

Choices that round to no effect for some players
  "Listen" (line 39): honour +5% does nothing at honour 81 to 87
