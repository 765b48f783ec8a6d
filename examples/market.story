trait gold 0..30 starts 10
trait trust 0..100 starts 50
trait pass 0..1 starts 0
scene market
  choice Buy a pass -> gate if gold >= 10 and pass = 0: gold -10, pass = 1
  choice Rob the stall -> gate: gold +25, trust -70
scene gate
  choice Show it, if he asks -> palace if pass = 1: gold -5, trust +20%, pass = 0
  choice Bribe him -> cellar if gold >= 30 and trust < 50: gold -50%, trust = 15
ending palace requires pass = 0 and trust >= 60
ending cellar requires gold < 30
