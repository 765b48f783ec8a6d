rounding down
trait trust 0..100 starts 50
trait honour 0..100 starts 50
scene s1
  choice Be kind -> s2: trust +25%, honour -20%
  choice Be proud -> s2: trust -25%, honour +25%
  choice Listen -> s2: honour +10%
scene s2
  choice Be kind -> s3: trust +25%, honour -15%
  choice Be proud -> s3: trust -20%, honour +15%
  choice Listen -> s3: honour +5%
scene s3
  choice Be kind -> s4: trust +10%, honour -15%
  choice Be proud -> s4: trust -20%, honour +20%
  choice Listen -> s4: trust +5%
scene s4
  choice Be kind -> s5: trust +20%, honour -10%
  choice Be proud -> s5: trust -25%, honour +20%
  choice Listen -> s5: honour +10%
scene s5
  choice Be kind -> s6: trust +15%, honour -20%
  choice Be proud -> s6: trust -25%, honour +10%
  choice Listen -> s6: trust +5%
scene s6
  choice Be kind -> s7: trust +25%, honour -25%
  choice Be proud -> s7: trust -10%, honour +20%
  choice Listen -> s7: trust +10%
scene s7
  choice Be kind -> s8: trust +10%, honour -15%
  choice Be proud -> s8: trust -15%, honour +15%
  choice Listen -> s8: trust +10%
scene s8
  choice Be kind -> s9: trust +10%, honour -25%
  choice Be proud -> s9: trust -10%, honour +10%
  choice Listen -> s9: honour +10%
scene s9
  choice Be kind -> crown: trust +10%, honour -15%
  choice Be proud -> crown: trust -20%, honour +20%
  choice Listen -> crown: honour +5%
ending crown requires trust >= 72 and honour >= 55
