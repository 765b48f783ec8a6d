rounding down
trait trust 0..100 starts 80

scene gate
  choice Help the keeper -> hall: trust +24%
  choice Push past her -> hall: trust -50%

scene hall
  choice Praise the soup -> secret: trust +5%
  choice Leave -> road

ending secret requires trust >= 85
ending road
