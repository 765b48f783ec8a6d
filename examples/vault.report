6 scenes: 4 reachable, 2 unreachable, 0 undecided.
Found 4 states, with rounding down.

Dead scenes
  vault (line 12)
    Only dead choices lead here.
    Rounding is the cause: without it, a player could get here.
  rich (line 14)
    Only dead scenes lead here.
    Rounding is the cause: without it, a player could get here.

Dead choices
  "Ask for the key" (line 9)
    It needs trust > 63. The closest a player comes is trust 63, gold 8.
    Rounding is the cause: without it, a player could take it.
  "Buy the key" (line 10)
    It needs gold >= 10. The closest a player comes is trust 63, gold 8.
    It would be dead without rounding too.

Routes to endings
  street (line 15)
    start in bank: trust 50, gold 5
    "Flatter her" (line 5) -> desk: trust 57, gold 5
    "Lend a hand" (line 7) -> office: trust 63, gold 8
    "Leave" (line 11) -> street: trust 63, gold 8
