trait gold 0..50 starts 10
scene road
  choice Walk -> inn
  choice Work -> inn: gold +20
scene inn
  choice Take a room -> bed if gold >= 25: gold -25
  choice Take the barn -> bed if gold < 25
scene bed
  choice Sleep -> morning
ending morning
