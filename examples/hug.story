rounding down
trait trust 0..100 starts 0
trait fear 0..20 starts 0
scene gate
  choice Swear -> hall: trust +96%
  choice Nod -> hall: trust +50%, fear +50%
scene hall
  choice Hug -> home: trust +10%
  choice Rest -> home: fear -10%
  choice Shout -> home: fear +5
ending home
