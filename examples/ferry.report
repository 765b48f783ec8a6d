4 scenes: 4 reachable, 0 unreachable, 0 undecided.
Found 6 states, with rounding down.

Scenes where a player gets stuck
  ferry (line 7)
    start in quay: trust 50
    "Nod" (line 5) -> ferry: trust 59

Routes to endings
  friends (line 10)
    start in quay: trust 50
    "Help her" (line 4) -> ferry: trust 65
    "Sit with her" (line 8) -> friends: trust 65
  strangers (line 11)
    start in quay: trust 50
    "Push past" (line 6) -> ferry: trust 45
    "Sit alone" (line 9) -> strangers: trust 45
