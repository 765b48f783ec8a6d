trait gold 0..30 starts 10
trait pass 0..1 starts 0

scene market
  choice Buy a pass -> gate if gold >= 10: gold -10, pass = 1
  choice Work -> gate: gold +5

scene gate
  choice Show the pass -> yard if pass = 1
  choice Bribe him -> yard if gold >= 20: gold -20

ending yard
