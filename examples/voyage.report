42 scenes: 41 reachable, 1 unreachable, 0 undecided.
Found 223,316 states, with rounding down.

Dead scenes
  home (line 167)
    It requires trust >= 87 and fear <= 55. The closest a player comes is trust 86, fear 55, mood 1.
    Rounding is the cause: without it, a player could get here.

Scenes where a player gets stuck
  s41 (line 165)
    Every player is stuck here.

Choices that round to no effect for some players
  "Dare" (line 42): fear +10% does nothing at fear 91
  "Dare" (line 46): fear +10% does nothing at fear 91
  "Joke" (line 48): trust +10% does nothing at trust 91
  "Joke" (line 52): trust +10% does nothing at trust 91 to 92
  "Dare" (line 54): trust +10% does nothing at trust 91 to 94
  "Joke" (line 56): trust +10% does nothing at trust 91 to 94
  "Dare" (line 58): trust +10% does nothing at trust 91 to 94
  "Dare" (line 58): fear +15% does nothing at fear 94
  "Hide" (line 59): fear -15% does nothing at fear 6
  "Joke" (line 60): trust -10% does nothing at trust 7 to 9
  "Dare" (line 62): trust +10% does nothing at trust 91 to 94
  "Dare" (line 62): fear +15% does nothing at fear 94
  "Hide" (line 63): trust -15% does nothing at trust 6
  "Hide" (line 63): fear -10% does nothing at fear 6 to 9
  "Joke" (line 64): trust +10% does nothing at trust 91 to 94
  "Dare" (line 66): trust +15% does nothing at trust 94
  "Dare" (line 66): fear +10% does nothing at fear 91 to 94
  "Hide" (line 67): fear -10% does nothing at fear 6 to 9
  "Joke" (line 68): trust +10% does nothing at trust 91 to 94
  "Dare" (line 70): trust +10% does nothing at trust 91 to 94
  "Dare" (line 70): fear +15% does nothing at fear 94
  "Hide" (line 71): trust -15% does nothing at trust 5 to 6
  "Hide" (line 71): fear -10% does nothing at fear 6 to 9
  "Joke" (line 72): trust +10% does nothing at trust 91 to 94
  "Dare" (line 74): trust +10% does nothing at trust 91 to 94
  "Hide" (line 75): trust -10% does nothing at trust 5 to 9
  "Joke" (line 76): trust +10% does nothing at trust 91 to 94
  "Hide" (line 79): fear -15% does nothing at fear 5 to 6
  "Joke" (line 80): trust -10% does nothing at trust 5 to 9
  "Hide" (line 83): trust -15% does nothing at trust 4 to 6
  "Joke" (line 84): trust -10% does nothing at trust 4 to 9
  "Hide" (line 87): trust -15% does nothing at trust 4 to 6
  "Hide" (line 87): fear -15% does nothing at fear 4 to 6
  "Joke" (line 88): trust -10% does nothing at trust 4 to 9
  "Dare" (line 90): fear +15% does nothing at fear 94 to 96
  "Hide" (line 91): trust -10% does nothing at trust 4 to 9
  "Joke" (line 92): trust -10% does nothing at trust 4 to 9
  "Dare" (line 94): fear +20% does nothing at fear 96
  "Hide" (line 95): trust -15% does nothing at trust 4 to 6
  "Hide" (line 95): fear -10% does nothing at fear 3 to 9
  "Dare" (line 98): trust +10% does nothing at trust 91
  "Dare" (line 98): fear +20% does nothing at fear 96
  "Hide" (line 99): trust -15% does nothing at trust 4 to 6
  "Hide" (line 99): fear -15% does nothing at fear 3 to 6
  "Joke" (line 100): trust -10% does nothing at trust 4 to 9
  "Dare" (line 102): fear +15% does nothing at fear 94 to 96
  "Hide" (line 103): trust -20% does nothing at trust 4
  "Hide" (line 103): fear -25% does nothing at fear 3
  "Joke" (line 104): trust +10% does nothing at trust 91
  "Dare" (line 106): fear +20% does nothing at fear 96
  "Hide" (line 107): trust -15% does nothing at trust 4 to 6
  "Hide" (line 107): fear -15% does nothing at fear 3 to 6
  "Joke" (line 108): trust -10% does nothing at trust 4 to 9
  "Dare" (line 110): fear +10% does nothing at fear 91 to 96
  "Hide" (line 111): fear -25% does nothing at fear 3
  "Joke" (line 112): trust +10% does nothing at trust 91 to 93
  "Dare" (line 114): trust +10% does nothing at trust 91 to 94
  "Dare" (line 114): fear +20% does nothing at fear 96
  "Hide" (line 115): trust -15% does nothing at trust 3 to 6
  "Hide" (line 115): fear -25% does nothing at fear 3
  "Joke" (line 116): trust +10% does nothing at trust 91 to 94
  "Dare" (line 118): fear +20% does nothing at fear 96
  "Hide" (line 119): trust -20% does nothing at trust 3 to 4
  "Hide" (line 119): fear -25% does nothing at fear 3
  "Joke" (line 120): trust -10% does nothing at trust 3 to 9
  "Dare" (line 122): trust +10% does nothing at trust 91 to 95
  "Dare" (line 122): fear +15% does nothing at fear 94 to 96
  "Hide" (line 123): trust -10% does nothing at trust 3 to 9
  "Hide" (line 123): fear -25% does nothing at fear 3
  "Joke" (line 124): trust -10% does nothing at trust 3 to 9
  "Dare" (line 126): trust +15% does nothing at trust 94 to 95
  "Dare" (line 126): fear +10% does nothing at fear 91 to 96
  "Hide" (line 127): trust -10% does nothing at trust 3 to 9
  "Hide" (line 127): fear -10% does nothing at fear 3 to 9
  "Joke" (line 128): trust +10% does nothing at trust 91 to 95
  "Dare" (line 130): fear +20% does nothing at fear 96
  "Hide" (line 131): trust -15% does nothing at trust 3 to 6
  "Hide" (line 131): fear -10% does nothing at fear 3 to 9
  "Joke" (line 132): trust -10% does nothing at trust 3 to 9
  "Dare" (line 134): trust +10% does nothing at trust 91 to 96
  "Dare" (line 134): fear +20% does nothing at fear 96
  "Hide" (line 135): trust -25% does nothing at trust 3
  "Hide" (line 135): fear -10% does nothing at fear 3 to 9
  "Joke" (line 136): trust +10% does nothing at trust 91 to 96
  "Dare" (line 138): trust +10% does nothing at trust 91 to 96
  "Dare" (line 138): fear +15% does nothing at fear 94 to 96
  "Hide" (line 139): trust -20% does nothing at trust 3 to 4
  "Hide" (line 139): fear -10% does nothing at fear 3 to 9
  "Joke" (line 140): trust +10% does nothing at trust 91 to 96
  "Dare" (line 142): trust +20% does nothing at trust 96
  "Dare" (line 142): fear +20% does nothing at fear 96
  "Joke" (line 144): trust -10% does nothing at trust 3 to 9
  "Dare" (line 146): trust +20% does nothing at trust 96
  "Dare" (line 146): fear +15% does nothing at fear 94 to 96
  "Joke" (line 148): trust +10% does nothing at trust 91 to 96
  "Dare" (line 150): trust +15% does nothing at trust 94 to 96
  "Dare" (line 150): fear +20% does nothing at fear 96
  "Hide" (line 151): trust -20% does nothing at trust 3 to 4
  "Hide" (line 151): fear -20% does nothing at fear 3 to 4
  "Joke" (line 152): trust +10% does nothing at trust 91 to 96
  "Dare" (line 154): trust +10% does nothing at trust 91 to 96
  "Dare" (line 154): fear +10% does nothing at fear 91 to 96
  "Hide" (line 155): trust -20% does nothing at trust 3 to 4
  "Hide" (line 155): fear -15% does nothing at fear 3 to 6
  "Joke" (line 156): trust -10% does nothing at trust 3 to 9
  "Dare" (line 158): fear +15% does nothing at fear 94 to 96
  "Hide" (line 159): trust -20% does nothing at trust 3 to 4
  "Hide" (line 159): fear -10% does nothing at fear 3 to 9
  "Joke" (line 160): trust +10% does nothing at trust 91 to 96
  "Dare" (line 162): trust +20% does nothing at trust 96 to 97
  "Dare" (line 162): fear +15% does nothing at fear 94 to 96
  "Hide" (line 163): trust -10% does nothing at trust 3 to 9
  "Hide" (line 163): fear -20% does nothing at fear 3 to 4
  "Joke" (line 164): trust -10% does nothing at trust 3 to 9
