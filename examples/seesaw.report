31 scenes: 30 reachable, 1 unreachable, 0 undecided.
Found 2,253 states, with rounding down.

Dead scenes
  crown (line 122)
    It requires trust >= 60 and honour >= 47. The closest a player comes is trust 60, honour 46.
    It would be dead without rounding too.

Scenes where a player gets stuck
  s30 (line 120)
    Every player is stuck here.

Choices that round to no effect for some players
  "Listen" (line 35): trust +5% does nothing at trust 81 to 83
  "Listen" (line 35): honour -5% does nothing at honour 17 to 19
  "Be proud" (line 46): trust -15% does nothing at trust 6
  "Be proud" (line 46): honour +15% does nothing at honour 94
  "Be proud" (line 50): trust -15% does nothing at trust 6
  "Be proud" (line 50): honour +15% does nothing at honour 94
  "Listen" (line 51): trust +8% does nothing at trust 88
  "Listen" (line 51): honour -8% does nothing at honour 12
  "Be proud" (line 54): trust -15% does nothing at trust 6
  "Be proud" (line 54): honour +15% does nothing at honour 94
  "Listen" (line 55): trust +8% does nothing at trust 88 to 91
  "Listen" (line 55): honour -8% does nothing at honour 9 to 12
  "Be proud" (line 58): trust -10% does nothing at trust 6 to 9
  "Be proud" (line 58): honour +10% does nothing at honour 91 to 94
  "Listen" (line 59): trust +8% does nothing at trust 88 to 92
  "Listen" (line 59): honour -8% does nothing at honour 8 to 12
  "Be kind" (line 61): trust +10% does nothing at trust 91 to 93
  "Be kind" (line 61): honour -10% does nothing at honour 7 to 9
  "Be proud" (line 62): trust -15% does nothing at trust 6
  "Be proud" (line 62): honour +15% does nothing at honour 94
  "Listen" (line 63): trust +12% does nothing at trust 92 to 93
  "Listen" (line 63): honour -12% does nothing at honour 7 to 8
  "Be proud" (line 66): trust -10% does nothing at trust 6 to 9
  "Be proud" (line 66): honour +10% does nothing at honour 91 to 94
  "Listen" (line 67): trust +12% does nothing at trust 92 to 93
  "Listen" (line 67): honour -12% does nothing at honour 7 to 8
  "Listen" (line 71): trust +12% does nothing at trust 92 to 94
  "Listen" (line 71): honour -12% does nothing at honour 6 to 8
  "Be kind" (line 73): trust +15% does nothing at trust 94 to 95
  "Be kind" (line 73): honour -15% does nothing at honour 5 to 6
  "Listen" (line 75): trust +8% does nothing at trust 88 to 95
  "Listen" (line 75): honour -8% does nothing at honour 5 to 12
  "Listen" (line 79): trust +12% does nothing at trust 92 to 95
  "Listen" (line 79): honour -12% does nothing at honour 5 to 8
  "Be kind" (line 81): trust +10% does nothing at trust 91 to 96
  "Be kind" (line 81): honour -10% does nothing at honour 4 to 9
  "Be proud" (line 82): trust -25% does nothing at trust 3
  "Be proud" (line 82): honour +25% does nothing at honour 97
  "Listen" (line 83): trust +5% does nothing at trust 81 to 96
  "Listen" (line 83): honour -5% does nothing at honour 4 to 19
  "Be proud" (line 86): trust -25% does nothing at trust 3
  "Be proud" (line 86): honour +25% does nothing at honour 97
  "Listen" (line 87): trust +12% does nothing at trust 92 to 96
  "Listen" (line 87): honour -12% does nothing at honour 4 to 8
  "Be kind" (line 89): trust +15% does nothing at trust 94 to 97
  "Be kind" (line 89): honour -15% does nothing at honour 3 to 6
  "Be proud" (line 90): trust -20% does nothing at trust 3 to 4
  "Be proud" (line 90): honour +20% does nothing at honour 96 to 97
  "Listen" (line 91): trust +12% does nothing at trust 92 to 97
  "Listen" (line 91): honour -12% does nothing at honour 3 to 8
  "Be kind" (line 93): trust +20% does nothing at trust 96 to 97
  "Be kind" (line 93): honour -20% does nothing at honour 3 to 4
  "Be proud" (line 94): trust -10% does nothing at trust 3 to 9
  "Be proud" (line 94): honour +10% does nothing at honour 91 to 97
  "Listen" (line 95): trust +8% does nothing at trust 88 to 97
  "Listen" (line 95): honour -8% does nothing at honour 3 to 12
  "Be kind" (line 97): trust +10% does nothing at trust 91 to 97
  "Be kind" (line 97): honour -10% does nothing at honour 3 to 9
  "Be proud" (line 98): trust -15% does nothing at trust 3 to 6
  "Be proud" (line 98): honour +15% does nothing at honour 94 to 97
  "Listen" (line 99): trust +12% does nothing at trust 92 to 97
  "Listen" (line 99): honour -12% does nothing at honour 3 to 8
  "Be kind" (line 101): trust +25% does nothing at trust 97
  "Be kind" (line 101): honour -25% does nothing at honour 3
  "Be proud" (line 102): trust -20% does nothing at trust 3 to 4
  "Be proud" (line 102): honour +20% does nothing at honour 96 to 97
  "Listen" (line 103): trust +8% does nothing at trust 88 to 97
  "Listen" (line 103): honour -8% does nothing at honour 3 to 12
  "Be kind" (line 105): trust +10% does nothing at trust 91 to 97
  "Be kind" (line 105): honour -10% does nothing at honour 3 to 9
  "Be proud" (line 106): trust -25% does nothing at trust 3
  "Be proud" (line 106): honour +25% does nothing at honour 97
  "Listen" (line 107): trust +5% does nothing at trust 81 to 97
  "Listen" (line 107): honour -5% does nothing at honour 3 to 19
  "Be kind" (line 109): trust +20% does nothing at trust 96 to 97
  "Be kind" (line 109): honour -20% does nothing at honour 3 to 4
  "Be proud" (line 110): trust -25% does nothing at trust 3
  "Be proud" (line 110): honour +25% does nothing at honour 97
  "Listen" (line 111): trust +12% does nothing at trust 92 to 97
  "Listen" (line 111): honour -12% does nothing at honour 3 to 8
  "Be kind" (line 113): trust +15% does nothing at trust 94 to 97
  "Be kind" (line 113): honour -15% does nothing at honour 3 to 6
  "Be proud" (line 114): trust -15% does nothing at trust 3 to 6
  "Be proud" (line 114): honour +15% does nothing at honour 94 to 97
  "Listen" (line 115): trust +12% does nothing at trust 92 to 97
  "Listen" (line 115): honour -12% does nothing at honour 3 to 8
  "Be kind" (line 117): trust +15% does nothing at trust 94 to 97
  "Be kind" (line 117): honour -15% does nothing at honour 3 to 6
  "Be proud" (line 118): trust -10% does nothing at trust 3 to 9
  "Be proud" (line 118): honour +10% does nothing at honour 91 to 97
  "Listen" (line 119): trust +5% does nothing at trust 81 to 97
  "Listen" (line 119): honour -5% does nothing at honour 3 to 19
  "Kneel" (line 121): honour +10% does nothing at honour 91 to 97
