The two histories separate in century 2, at lu.pe 'wolf' in Talu.
Lineages that diverge: 5 of 21.

lu.pe 'wolf' in Talu
  century  dialect  sequential                simultaneous
  start    Talu     lu.pe                     lu.pe
  1        Talu     lu.be (lenition)          lu.be (lenition)
  2        Talu     lup (apocope, devoicing)  lub (apocope)     <- separate
    * apocope enabled devoicing: lu.be > lub
  5        Talu     lup                       lup (devoicing)   <- rejoin

lu.pe 'wolf' in Coast
  century  dialect  sequential                simultaneous
  start    Talu     lu.pe                     lu.pe
  1        Talu     lu.be (lenition)          lu.be (lenition)
  2        Talu     lup (apocope, devoicing)  lub (apocope)     <- separate
    * apocope enabled devoicing: lu.be > lub

lu.pe 'wolf' in Hill
  century  dialect  sequential                simultaneous
  start    Talu     lu.pe                     lu.pe
  1        Talu     lu.be (lenition)          lu.be (lenition)
  2        Talu     lup (apocope, devoicing)  lub (apocope)     <- separate
    * apocope enabled devoicing: lu.be > lub

te.ka.la 'star' in Coast
  century  dialect  sequential                  simultaneous
  start    Talu     te.ka.la                    te.ka.la
  1        Talu     te.ga.la (lenition)         te.ga.la (lenition)
  3        Coast    te.ge.le (harmony)          te.ge.la (harmony)          <- separate
    * harmony enabled itself: te.ga.la > te.ge.la
  5        Coast    tʃe.ge.le (palatalization)  tʃe.ge.la (palatalization)

su.ka.te 'sugar' in Hill
  century   dialect  sequential        simultaneous
  3 (loan)  Talu     su.ka.te          su.ka.te
  4         Hill     suk.te (syncope)  suh.he (syncope, spirantization)  <- separate
    * syncope blocked spirantization: su.ka.te > suk.te
