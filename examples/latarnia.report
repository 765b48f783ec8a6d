7 scenes: 6 reachable, 1 unreachable, 0 undecided.
Found 15 states, with rounding down.

Dead scenes
  tajemnica (line 22)
    It requires zaufanie >= 90. The closest a player comes is zaufanie 88, strach 6.
    Rounding is the cause: without it, a player could get here.

Scenes where a player gets stuck
  galeria (line 18)
    start in przystań: zaufanie 70, strach 8
    "Zapytaj o wrak" (line 8) -> kuchnia: zaufanie 63, strach 14
    "Pochwal zupę" (line 11) -> schody: zaufanie 63, strach 14
    "Podaj jej rękę" (line 15) -> galeria: zaufanie 65, strach 14

Choices that round to no effect for every player
  "Pochwal zupę" (line 11): zaufanie +2% does nothing at zaufanie 63 to 86

Choices that round to no effect for some players
  "Podaj jej rękę" (line 15): zaufanie +8% does nothing at zaufanie 88

Routes to endings
  przyjaźń (line 23)
    start in przystań: zaufanie 70, strach 8
    "Pomóż nieść sieci" (line 7) -> kuchnia: zaufanie 86, strach 8
    "Pochwal zupę" (line 11) -> schody: zaufanie 86, strach 8
    "Podaj jej rękę" (line 15) -> galeria: zaufanie 87, strach 8
    "Patrzcie na morze" (line 20) -> przyjaźń: zaufanie 87, strach 8
  ucieczka (line 24)
    start in przystań: zaufanie 70, strach 8
    "Zapytaj o wrak" (line 8) -> kuchnia: zaufanie 63, strach 14
    "Pochwal zupę" (line 11) -> schody: zaufanie 63, strach 14
    "Uciekaj" (line 16) -> ucieczka: zaufanie 63, strach 14
