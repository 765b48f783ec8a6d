5 scenes: 4 reachable, 1 unreachable, 0 undecided.
Found 5 states, with rounding down.

Dead scenes
  landlord (line 13)
    It requires trust >= 90. The closest a player comes is trust 50, gold 0.
    It would be dead without rounding too.

Dead choices
  "Buy a round" (line 8)
    table requires trust >= 60. The closest a player comes is trust 55, gold 15.
    It would be dead without rounding too.

Choices that round to no effect for every player
  "Buy the inn" (line 10): trust +1% does nothing at trust 50

Routes to endings
  table (line 12)
    start in road: trust 50, gold 0
    "Gossip" (line 6) -> inn: trust 80, gold 0
    "Tell a tale" (line 9) -> table: trust 85, gold 0
  bed (line 14)
    start in road: trust 50, gold 0
    "Work" (line 5) -> inn: trust 50, gold 20
    "Go to bed" (line 11) -> bed: trust 50, gold 20
