// Tests of spellings that have a dictionary's signs. Those that are refused are in mistakes.tests.
import server/scenarios
import /src/main { expect_output, language }

test "a word is listed without the signs that it was typed with" with scenarios {
  events = """
    word *ˈlu.pe wolf
    word lupe plain wolf
    word ˌka.piˈta head
    word *imaru night
    word ˈson.t-ra river
    century 1
    change Talu lenition: Stop > Voiced / V _ V
    century 2
    change Talu apocope: e > 0 / _ #
    change Talu devoicing: Voiced > Stop / _ #
    """
  stdout = """
    Talu  lup       wolf
    Talu  lup       plain wolf
    Talu  ka.bi.da  head
    Talu  i.ma.ru   night
    Talu  son.tra   river

    """
  expect_output("--words sequential", language + events, stdout)
}

test "words and loans are compared without their signs" with scenarios {
  events = """
    word *ˈlu.pe wolf
    word ka.ˈpi.ta head
    century 1
    change Talu lenition: Stop > Voiced / V _ V
    century 2
    borrow Talu suˈka.de sugar
    change Talu apocope: e > 0 / _ #
    change Talu devoicing: Voiced > Stop / _ #
    """
  stdout = """
    The two histories separate in century 2, at lu.pe 'wolf' in Talu.
    Lineages that diverge: 2 of 3.

    lu.pe 'wolf' in Talu
      century  dialect  sequential                simultaneous
      start    Talu     lu.pe                     lu.pe
      1        Talu     lu.be (lenition)          lu.be (lenition)
      2        Talu     lup (apocope, devoicing)  lub (apocope)     <- separate
        * apocope enabled devoicing: lu.be > lub

    su.ka.de 'sugar' in Talu
      century   dialect  sequential                   simultaneous
      2 (loan)  Talu     su.ka.de                     su.ka.de
      2         Talu     su.kat (apocope, devoicing)  su.kad (apocope)  <- separate
        * apocope enabled devoicing: su.ka.de > su.kad

    """
  expect_output("", language + events, stdout)
}

test "a traced loan loses its signs, and its gloss keeps them" with scenarios {
  events = """
    word lupe wolf
    century 1
    change Talu lenition: Stop > Voiced / V _ V
    century 2
    borrow Talu *ˌsu.kaˈte *sugar (n.)
    change Talu apocope: e > 0 / _ #
    change Talu devoicing: Voiced > Stop / _ #
    """
  stdout = """
    su.ka.te '*sugar (n.)' in Talu
      century   dialect  change    sequential           simultaneous
      1         Talu     lenition  - (before the loan)  - (before the loan)
      2 (loan)  Talu               su.ka.te             su.ka.te
      2         Talu     apocope   su.kat               su.kat

    """
  expect_output(`--trace "*sugar (n.)"`, language + events, stdout)
}

test "syllables are divided by the usual rule, wherever the dots were typed" with scenarios {
  events = """
    word lup.e wolf
    word sont.ra river
    word .ka..taˈˌ house
    word a.kta deed
    century 1
    change Talu weakening: Stop > h / _ .
    """
  stdout = """
    Talu  lu.pe    wolf
    Talu  son.tra  river
    Talu  ka.ta    house
    Talu  ah.ta    deed

    """
  expect_output("--words simultaneous", language + events, stdout)
}

test "a sign keeps two sounds apart, as a hyphen does" with scenarios {
  input = """
    vowels a
    consonants t h th s
    language Talu
    word atha one
    word at.ha two
    word atˈha three
    word t-ha four
    century 1
    change Talu assibilation: th > s
    """
  stdout = """
    Talu  a.sa   one
    Talu  at.ha  two
    Talu  at.ha  three
    Talu  t-h-a  four

    """
  expect_output("--words sequential", input, stdout)
}
