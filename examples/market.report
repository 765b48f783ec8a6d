4 scenes: 4 reachable, 0 unreachable, 0 undecided.
Found 5 states, with rounding nearest.

Routes to endings
  palace (line 10)
    start in market: gold 10, trust 50, pass 0
    "Buy a pass" (line 5) -> gate: gold 0, trust 50, pass 1
    "Show it, if he asks" (line 8) -> palace: gold 0, trust 60, pass 0
  cellar (line 11)
    start in market: gold 10, trust 50, pass 0
    "Rob the stall" (line 6) -> gate: gold 30, trust 0, pass 0
    "Bribe him" (line 9) -> cellar: gold 15, trust 15, pass 0
