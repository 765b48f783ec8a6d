rounding down
trait trust 0..100 starts 50
scene quay
  choice Help her -> ferry: trust +30%
  choice Nod -> ferry: trust +19%
  choice Push past -> ferry: trust -10%
scene ferry
  choice Sit with her -> friends
  choice Sit alone -> strangers
ending friends requires trust >= 60
ending strangers requires trust <= 50
