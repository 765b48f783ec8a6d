rounding down
trait trust 0..100 starts 50
trait fear 0..100 starts 50
trait mood 0..1 starts 0
scene s1
  choice Dare -> s2: trust +25%, fear +25%
  choice Hide -> s2: trust -10%, fear -20%
  choice Joke -> s3: trust -10%, mood -100%
scene s2
  choice Dare -> s3: trust +25%, fear +20%
  choice Hide -> s3: trust -15%, fear -15%
  choice Joke -> s4: trust +10%, mood +100%
scene s3
  choice Dare -> s4: trust +20%, fear +15%
  choice Hide -> s4: trust -20%, fear -10%
  choice Joke -> s4: trust -10%, mood -100%
scene s4
  choice Dare -> s5: trust +10%, fear +20%
  choice Hide -> s5: trust -25%, fear -20%
  choice Joke -> s5: trust -10%, mood -100%
scene s5
  choice Dare -> s6: trust +20%, fear +10%
  choice Hide -> s6: trust -10%, fear -10%
  choice Joke -> s7: trust +10%, mood -100%
scene s6
  choice Dare -> s7: trust +20%, fear +15%
  choice Hide -> s7: trust -20%, fear -10%
  choice Joke -> s7: trust +10%, mood +100%
scene s7
  choice Dare -> s8: trust +15%, fear +25%
  choice Hide -> s8: trust -10%, fear -10%
  choice Joke -> s9: trust -10%, mood +100%
scene s8
  choice Dare -> s9: trust +20%, fear +20%
  choice Hide -> s9: trust -10%, fear -20%
  choice Joke -> s9: trust -10%, mood -100%
scene s9
  choice Dare -> s10: trust +10%, fear +25%
  choice Hide -> s10: trust -20%, fear -15%
  choice Joke -> s11: trust +10%, mood +100%
scene s10
  choice Dare -> s11: trust +15%, fear +10%
  choice Hide -> s11: trust -20%, fear -25%
  choice Joke -> s11: trust +10%, mood +100%
scene s11
  choice Dare -> s12: trust +15%, fear +10%
  choice Hide -> s12: trust -10%, fear -25%
  choice Joke -> s13: trust +10%, mood +100%
scene s12
  choice Dare -> s13: trust +25%, fear +20%
  choice Hide -> s13: trust -25%, fear -25%
  choice Joke -> s14: trust +10%, mood -100%
scene s13
  choice Dare -> s14: trust +10%, fear +25%
  choice Hide -> s14: trust -20%, fear -15%
  choice Joke -> s14: trust +10%, mood -100%
scene s14
  choice Dare -> s15: trust +10%, fear +15%
  choice Hide -> s15: trust -20%, fear -15%
  choice Joke -> s16: trust -10%, mood +100%
scene s15
  choice Dare -> s16: trust +10%, fear +15%
  choice Hide -> s16: trust -15%, fear -10%
  choice Joke -> s16: trust +10%, mood +100%
scene s16
  choice Dare -> s17: trust +15%, fear +10%
  choice Hide -> s17: trust -25%, fear -10%
  choice Joke -> s18: trust +10%, mood +100%
scene s17
  choice Dare -> s18: trust +10%, fear +15%
  choice Hide -> s18: trust -15%, fear -10%
  choice Joke -> s19: trust +10%, mood +100%
scene s18
  choice Dare -> s19: trust +10%, fear +25%
  choice Hide -> s19: trust -10%, fear -20%
  choice Joke -> s19: trust +10%, mood +100%
scene s19
  choice Dare -> s20: trust +20%, fear +20%
  choice Hide -> s20: trust -25%, fear -15%
  choice Joke -> s20: trust -10%, mood +100%
scene s20
  choice Dare -> s21: trust +10%, fear +25%
  choice Hide -> s21: trust -15%, fear -20%
  choice Joke -> s22: trust -10%, mood +100%
scene s21 requires fear < 45
  choice Dare -> s22: trust +15%, fear +10%
  choice Hide -> s22: trust -15%, fear -15%
  choice Joke -> s23: trust -10%, mood +100%
scene s22
  choice Dare -> s23: trust +25%, fear +15%
  choice Hide -> s23: trust -10%, fear -25%
  choice Joke -> s24: trust -10%, mood -100%
scene s23
  choice Dare -> s24: trust +25%, fear +20%
  choice Hide -> s24: trust -15%, fear -10%
  choice Joke -> s25: trust +10%, mood -100%
scene s24
  choice Dare -> s25: trust +10%, fear +20%
  choice Hide -> s25: trust -15%, fear -15%
  choice Joke -> s26: trust -10%, mood -100%
scene s25
  choice Dare -> s26: trust +20%, fear +15%
  choice Hide -> s26: trust -20%, fear -25%
  choice Joke -> s27: trust +10%, mood +100%
scene s26
  choice Dare -> s27: trust +15%, fear +20%
  choice Hide -> s27: trust -15%, fear -15%
  choice Joke -> s27: trust -10%, mood -100%
scene s27
  choice Dare -> s28: trust +25%, fear +10%
  choice Hide -> s28: trust -25%, fear -25%
  choice Joke -> s28: trust +10%, mood -100%
scene s28
  choice Dare -> s29: trust +10%, fear +20%
  choice Hide -> s29: trust -15%, fear -25%
  choice Joke -> s30: trust +10%, mood +100%
scene s29
  choice Dare -> s30: trust +25%, fear +20%
  choice Hide -> s30: trust -20%, fear -25%
  choice Joke -> s30: trust -10%, mood +100%
scene s30
  choice Dare -> s31: trust +10%, fear +15%
  choice Hide -> s31: trust -10%, fear -25%
  choice Joke -> s32: trust -10%, mood +100%
scene s31
  choice Dare -> s32: trust +15%, fear +10%
  choice Hide -> s32: trust -10%, fear -10%
  choice Joke -> s32: trust +10%, mood +100%
scene s32
  choice Dare -> s33: trust +20%, fear +20%
  choice Hide -> s33: trust -15%, fear -10%
  choice Joke -> s34: trust -10%, mood +100%
scene s33
  choice Dare -> s34: trust +10%, fear +20%
  choice Hide -> s34: trust -25%, fear -10%
  choice Joke -> s35: trust +10%, mood -100%
scene s34
  choice Dare -> s35: trust +10%, fear +15%
  choice Hide -> s35: trust -20%, fear -10%
  choice Joke -> s35: trust +10%, mood +100%
scene s35
  choice Dare -> s36: trust +20%, fear +20%
  choice Hide -> s36: trust -20%, fear -10%
  choice Joke -> s37: trust -10%, mood -100%
scene s36 requires trust > 55
  choice Dare -> s37: trust +20%, fear +15%
  choice Hide -> s37: trust -15%, fear -25%
  choice Joke -> s38: trust +10%, mood +100%
scene s37
  choice Dare -> s38: trust +15%, fear +20%
  choice Hide -> s38: trust -20%, fear -20%
  choice Joke -> s39: trust +10%, mood -100%
scene s38
  choice Dare -> s39: trust +10%, fear +10%
  choice Hide -> s39: trust -20%, fear -15%
  choice Joke -> s39: trust -10%, mood -100%
scene s39
  choice Dare -> s40: trust +25%, fear +15%
  choice Hide -> s40: trust -20%, fear -10%
  choice Joke -> s41: trust +10%, mood +100%
scene s40
  choice Dare -> s41: trust +20%, fear +15%
  choice Hide -> s41: trust -10%, fear -20%
  choice Joke -> s41: trust -10%, mood -100%
scene s41
  choice Sail -> home: mood +100%
ending home requires trust >= 87 and fear <= 55
