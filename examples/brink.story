trait trust 0..100 starts 50
scene s0
  choice Swear -> s1: trust +99%
scene s1
  choice Swear -> s2: trust +99%
scene s2
  choice Swear -> s3: trust +99%
scene s3
  choice Swear -> s4: trust +99%
scene s4
  choice Swear -> s5: trust +99%
scene s5
  choice Swear -> s6: trust +99%
scene s6
  choice Swear -> s7: trust +99%
scene s7
  choice Swear -> s8: trust +99%
ending s8 requires trust < 100
