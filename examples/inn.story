rounding down
trait trust 0..100 starts 50
trait gold 0..50 starts 0
scene road
  choice Work -> inn: gold +20
  choice Gossip -> inn: trust +60%
scene inn
  choice Buy a round -> table if gold >= 5: gold -5, trust +10%
  choice Tell a tale -> table if gold = 0: trust +5
  choice Buy the inn -> landlord if gold >= 20: gold -20, trust +1%
  choice Go to bed -> bed if gold > 0
ending table requires trust >= 60
ending landlord requires trust >= 90
ending bed
