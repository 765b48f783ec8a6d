13 scenes: 12 reachable, 1 unreachable, 0 undecided.
Found 477 states, with rounding down.

Dead scenes
  home (line 38)
    It requires trust >= 66. The closest a player comes is trust 65, gold 40.
    Rounding is the cause: without it, a player could get here.

Routes to endings
  road (line 37)
    start in s0: trust 20, gold 0
    "Talk" (line 5) -> s1: trust 25, gold 0
    "Talk" (line 8) -> s2: trust 32, gold 0
    "Talk" (line 11) -> s3: trust 40, gold 0
    "Talk" (line 14) -> s4: trust 49, gold 0
    "Talk" (line 17) -> s5: trust 53, gold 0
    "Talk" (line 20) -> s6: trust 58, gold 0
    "Talk" (line 23) -> s7: trust 63, gold 0
    "Talk" (line 26) -> s8: trust 69, gold 0
    "Talk" (line 29) -> s9: trust 71, gold 0
    "Talk" (line 32) -> s10: trust 74, gold 0
    "Leave" (line 35) -> road: trust 74, gold 0
