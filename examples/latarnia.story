# The lighthouse keeper only tells her secret to someone she trusts almost completely.
rounding down
trait zaufanie 0..100 starts 70
trait strach 0..20 starts 8

scene przystań
  choice Pomóż nieść sieci -> kuchnia: zaufanie +55%
  choice Zapytaj o wrak -> kuchnia: zaufanie -10%, strach +50%

scene kuchnia
  choice Pochwal zupę -> schody: zaufanie +2%
  choice Opowiedz o sobie -> schody: zaufanie +20%, strach -25%

scene schody
  choice Podaj jej rękę -> galeria: zaufanie +8%
  choice Uciekaj -> ucieczka

scene galeria
  choice Zapytaj o światło -> tajemnica
  choice Patrzcie na morze -> przyjaźń

ending tajemnica requires zaufanie >= 90
ending przyjaźń requires zaufanie >= 80 and strach < 10
ending ucieczka requires strach > 10
