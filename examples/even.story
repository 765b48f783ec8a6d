rounding even
trait mood -10..10 starts 5
trait trust 0..100 starts 65
scene gate
  choice Smile -> hall: mood +50%, trust +10%
  choice Frown -> hall: mood -50%, trust -10%
scene hall
  choice Stay -> home if mood == 7
  choice Leave -> road if mood != 7: mood -50%
ending home requires trust = 69
ending road requires mood < -6
