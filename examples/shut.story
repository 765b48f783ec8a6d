trait trust 0..100 starts 50
scene gate requires trust > 50
  choice Enter -> hall: trust +20%
ending hall
ending attic
