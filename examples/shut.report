3 scenes: 0 reachable, 3 unreachable, 0 undecided.
Found 0 states, with rounding nearest.

Dead scenes
  gate (line 2)
    It requires trust > 50. The closest a player comes is trust 50.
    It would be dead without rounding too.
  hall (line 4)
    Only dead scenes lead here.
    It would be dead without rounding too.
  attic (line 5)
    No choice leads here.
    It would be dead without rounding too.
