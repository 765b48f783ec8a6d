4 scenes: 4 reachable, 0 unreachable, 0 undecided.
Found 5 states, with rounding even.

Routes to endings
  home (line 10)
    start in gate: mood 5, trust 65
    "Smile" (line 5) -> hall: mood 7, trust 69
    "Stay" (line 8) -> home: mood 7, trust 69
  road (line 11)
    start in gate: mood 5, trust 65
    "Frown" (line 6) -> hall: mood -3, trust 59
    "Leave" (line 9) -> road: mood -7, trust 59
