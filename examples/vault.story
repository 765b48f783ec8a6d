rounding down
trait trust 0..100 starts 50
trait gold 0..50 starts 5
scene bank
  choice Flatter her -> desk: trust +15%
scene desk
  choice Lend a hand -> office: trust +15%, gold +3
scene office
  choice Ask for the key -> vault if trust > 63: trust +2%
  choice Buy the key -> vault if gold >= 10: gold -10
  choice Leave -> street
scene vault
  choice Fill your bag -> rich: gold = 50
ending rich
ending street
