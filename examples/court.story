rounding down
trait trust 0..100 starts 50
trait honour 0..100 starts 50
scene s1
  choice Be kind -> s2: trust +10%, honour -8
  choice Be proud -> s2: trust -10%, honour +15%
  choice Listen -> s2: honour +10%
scene s2
  choice Be kind -> s3: trust +20%, honour -8
  choice Be proud -> s3: trust -20%, honour +15%
  choice Listen -> s3: trust +10%
scene s3
  choice Be kind -> s4: trust +20%, honour -4
  choice Be proud -> s4 if honour >= 45: trust -25%, honour +20%
  choice Listen -> s4: honour +10%
scene s4
  choice Be kind -> s5: trust +10%, honour -6
  choice Be proud -> s5: trust -20%, honour +10%
  choice Start afresh -> s5: trust = 45
scene s5
  choice Be kind -> s6: trust +15%, honour -4
  choice Be proud -> s6: trust -15%, honour +10%
  choice Listen -> s6: trust +10%
scene s6
  choice Be kind -> s7: trust +25%, honour -6
  choice Be proud -> s7 if honour >= 55: trust -10%, honour +10%
  choice Listen -> s7: honour +10%
scene s7
  choice Be kind -> s8: trust +10%, honour -4
  choice Be proud -> s8: trust -25%, honour +25%
  choice Listen -> s8: honour +10%
scene s8
  choice Be kind -> s9: trust +20%, honour -8
  choice Be proud -> s9: trust -15%, honour +25%
  choice Listen -> s9: trust +2
scene s9
  choice Be kind -> s10: trust +10%, honour -4
  choice Be proud -> s10 if honour >= 45: trust -15%, honour +15%
  choice Listen -> s10: trust +2
scene s10
  choice Be kind -> s11: trust +25%, honour -4
  choice Be proud -> s11: trust -25%, honour +10%
  choice Listen -> s11: honour +10%
scene s11
  choice Be kind -> s12: trust +25%, honour -8
  choice Be proud -> s12: trust -10%, honour +25%
  choice Listen -> s12: trust +10%
scene s12
  choice Take the crown -> throne if trust >= 71 and honour >= 69
  choice Take the seal -> throne if trust >= 84 and honour >= 55
ending throne
