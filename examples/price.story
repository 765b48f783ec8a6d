rounding down
trait trust 0..100 starts 20
trait gold 0..60 starts 0
scene s0
  choice Talk -> s1: trust +7%
  choice Work -> s1: gold +10
scene s1
  choice Talk -> s2: trust +10%
  choice Work -> s2: gold +10
scene s2
  choice Talk -> s3: trust +13%
  choice Work -> s3: gold +10
scene s3
  choice Talk -> s4: trust +16%
  choice Work -> s4: gold +10
scene s4
  choice Talk -> s5: trust +8%
  choice Work -> s5: gold +10
scene s5
  choice Talk -> s6: trust +11%
  choice Work -> s6: gold +10
scene s6
  choice Talk -> s7: trust +14%
  choice Work -> s7: gold +10
scene s7
  choice Talk -> s8: trust +17%
  choice Work -> s8: gold +10
scene s8
  choice Talk -> s9: trust +9%
  choice Work -> s9: gold +10
scene s9
  choice Talk -> s10: trust +12%
  choice Work -> s10: gold +10
scene s10
  choice Leave -> road
  choice Buy -> home if gold >= 40
ending road
ending home requires trust >= 66
