13 scenes: 12 reachable, 1 unreachable, 0 undecided.
Found 10,030 states, with rounding down.

Dead scenes
  throne (line 51)
    Only dead choices lead here.
    Rounding is the cause: without it, a player could get here.

Dead choices
  "Take the crown" (line 49)
    It needs trust >= 71 and honour >= 69. The closest a player comes is trust 70, honour 69.
    Rounding is the cause: without it, a player could take it.
  "Take the seal" (line 50)
    It needs trust >= 84 and honour >= 55. The closest a player comes is trust 80, honour 55.
    It would be dead without rounding too.

Scenes where a player gets stuck
  s12 (line 48)
    Every player is stuck here.

Choices that round to no effect for some players
  "Be proud" (line 46): trust -10% does nothing at trust 9
  "Listen" (line 47): trust +10% does nothing at trust 91
