rounding down
trait trust 0..100 starts 50
trait honour 0..100 starts 50
scene s1
  choice Be kind -> s2: trust +15%, honour -15%
  choice Be proud -> s2: trust -10%, honour +10%
  choice Listen -> s2: trust +8%, honour -8%
scene s2
  choice Be kind -> s3: trust +10%, honour -10%
  choice Be proud -> s3: trust -25%, honour +25%
  choice Listen -> s3: trust +8%, honour -8%
scene s3
  choice Be kind -> s4: trust +25%, honour -25%
  choice Be proud -> s4: trust -25%, honour +25%
  choice Listen -> s4: trust +5%, honour -5%
scene s4
  choice Be kind -> s5: trust +10%, honour -10%
  choice Be proud -> s5: trust -25%, honour +25%
  choice Listen -> s5: trust +5%, honour -5%
scene s5
  choice Be kind -> s6: trust +25%, honour -25%
  choice Be proud -> s6: trust -25%, honour +25%
  choice Listen -> s6: trust +12%, honour -12%
scene s6
  choice Be kind -> s7: trust +10%, honour -10%
  choice Be proud -> s7: trust -25%, honour +25%
  choice Listen -> s7: trust +8%, honour -8%
scene s7
  choice Be kind -> s8: trust +15%, honour -15%
  choice Be proud -> s8: trust -10%, honour +10%
  choice Listen -> s8: trust +8%, honour -8%
scene s8
  choice Be kind -> s9: trust +10%, honour -10%
  choice Be proud -> s9: trust -10%, honour +10%
  choice Listen -> s9: trust +5%, honour -5%
scene s9
  choice Be kind -> s10: trust +10%, honour -10%
  choice Be proud -> s10: trust -25%, honour +25%
  choice Listen -> s10: trust +12%, honour -12%
scene s10
  choice Be kind -> s11: trust +15%, honour -15%
  choice Be proud -> s11: trust -25%, honour +25%
  choice Listen -> s11: trust +12%, honour -12%
scene s11
  choice Be kind -> s12: trust +10%, honour -10%
  choice Be proud -> s12: trust -15%, honour +15%
  choice Listen -> s12: trust +8%, honour -8%
scene s12
  choice Be kind -> s13: trust +25%, honour -25%
  choice Be proud -> s13: trust -15%, honour +15%
  choice Listen -> s13: trust +8%, honour -8%
scene s13
  choice Be kind -> s14: trust +15%, honour -15%
  choice Be proud -> s14: trust -15%, honour +15%
  choice Listen -> s14: trust +8%, honour -8%
scene s14
  choice Be kind -> s15: trust +20%, honour -20%
  choice Be proud -> s15: trust -10%, honour +10%
  choice Listen -> s15: trust +8%, honour -8%
scene s15
  choice Be kind -> s16: trust +10%, honour -10%
  choice Be proud -> s16: trust -15%, honour +15%
  choice Listen -> s16: trust +12%, honour -12%
scene s16
  choice Be kind -> s17: trust +20%, honour -20%
  choice Be proud -> s17: trust -10%, honour +10%
  choice Listen -> s17: trust +12%, honour -12%
scene s17
  choice Be kind -> s18: trust +20%, honour -20%
  choice Be proud -> s18: trust -25%, honour +25%
  choice Listen -> s18: trust +12%, honour -12%
scene s18
  choice Be kind -> s19: trust +15%, honour -15%
  choice Be proud -> s19: trust -20%, honour +20%
  choice Listen -> s19: trust +8%, honour -8%
scene s19
  choice Be kind -> s20: trust +25%, honour -25%
  choice Be proud -> s20: trust -25%, honour +25%
  choice Listen -> s20: trust +12%, honour -12%
scene s20
  choice Be kind -> s21: trust +10%, honour -10%
  choice Be proud -> s21: trust -25%, honour +25%
  choice Listen -> s21: trust +5%, honour -5%
scene s21
  choice Be kind -> s22: trust +25%, honour -25%
  choice Be proud -> s22: trust -25%, honour +25%
  choice Listen -> s22: trust +12%, honour -12%
scene s22
  choice Be kind -> s23: trust +15%, honour -15%
  choice Be proud -> s23: trust -20%, honour +20%
  choice Listen -> s23: trust +12%, honour -12%
scene s23
  choice Be kind -> s24: trust +20%, honour -20%
  choice Be proud -> s24: trust -10%, honour +10%
  choice Listen -> s24: trust +8%, honour -8%
scene s24
  choice Be kind -> s25: trust +10%, honour -10%
  choice Be proud -> s25: trust -15%, honour +15%
  choice Listen -> s25: trust +12%, honour -12%
scene s25
  choice Be kind -> s26: trust +25%, honour -25%
  choice Be proud -> s26: trust -20%, honour +20%
  choice Listen -> s26: trust +8%, honour -8%
scene s26
  choice Be kind -> s27: trust +10%, honour -10%
  choice Be proud -> s27: trust -25%, honour +25%
  choice Listen -> s27: trust +5%, honour -5%
scene s27
  choice Be kind -> s28: trust +20%, honour -20%
  choice Be proud -> s28: trust -25%, honour +25%
  choice Listen -> s28: trust +12%, honour -12%
scene s28
  choice Be kind -> s29: trust +15%, honour -15%
  choice Be proud -> s29: trust -15%, honour +15%
  choice Listen -> s29: trust +12%, honour -12%
scene s29
  choice Be kind -> s30: trust +15%, honour -15%
  choice Be proud -> s30: trust -10%, honour +10%
  choice Listen -> s30: trust +5%, honour -5%
scene s30
  choice Kneel -> crown: honour +10%
ending crown requires trust >= 60 and honour >= 47
