3 scenes: 3 reachable, 0 unreachable, 0 undecided.
Found 4 states, with rounding nearest.

Dead choices
  "Bribe him" (line 10)
    It needs gold >= 20. The closest a player comes is gold 15, pass 0.
    It would be dead without rounding too.

Scenes where a player gets stuck
  gate (line 8)
    start in market: gold 10, pass 0
    "Work" (line 6) -> gate: gold 15, pass 0

Routes to endings
  yard (line 12)
    start in market: gold 10, pass 0
    "Buy a pass" (line 5) -> gate: gold 0, pass 1
    "Show the pass" (line 9) -> yard: gold 0, pass 1
