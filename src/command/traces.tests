// Tests of the tables that --trace prints.
import server/scenarios
import /src/main { expect_output, expect_refusal, humming, language }

test "a gloss is traced in each dialect that has it, with its own branch's changes" with scenarios {
  events = """
    word ade salt
    word sa sun
    century 1
    change Talu hardening: d > t
    split Coast from Talu
    change Coast raising: a > e
    century 2
    change Talu assibilation: d > s
    """
  talu_table = """
    a.de 'salt' in Talu
      century  dialect  change        sequential               simultaneous
      start    Talu                   a.de                     a.de
      1        Talu     hardening     a.te                     a.te
      2        Talu     assibilation  - (too late: hardening)  - (too late: hardening)

    """
  coast_table = """
    a.de 'salt' in Coast
      century  dialect  change     sequential  simultaneous
      start    Talu                a.de        a.de
      1        Talu     hardening  a.te        a.te
      1        Coast    raising    e.te        e.te

    """
  expect_output("--trace salt", language + events, "{talu_table}\n{coast_table}")
  expect_output("--trace salt --dialect Coast", language + events, coast_table)
}

test "a gloss that begins with a hyphen is traced, from a file as Windows saves it" with scenarios {
  events = "word ate -ness\ncentury 1\nchange Talu lenition: t > d / V _ V\n"
  saved = "\u{feff}# A suffix.\n{language}\n{events}".replace("\n", "\r\n")
  stdout = """
    a.te '-ness' in Talu
      century  dialect  change    sequential  simultaneous
      start    Talu               a.te        a.te
      1        Talu     lenition  a.de        a.de

    """
  expect_output("history --trace=-ness", saved, stdout)
}

const wolf_and_cup = language + """
  word lupe wolf
  word kuppam cup
  century 1
  change Talu lenition: Stop > Voiced / V _ V
  century 2
  change Talu apocope: e > 0 / _ #
  change Talu devoicing: Voiced > Stop / _ #
  century 3
  split Coast from Talu
  change Talu m-loss: m > 0 / _ #
  change Talu degemination: p p > p
  change Talu raising: a > o / _ #
  change Talu lowering: a > o
  century 5
  change Talu hardening: b > p / _ #
  """

test "a trace shows where a word separates and rejoins, with its marks" with scenarios {
  stdout = """
    lu.pe 'wolf' in Talu
      century  dialect  change     sequential               simultaneous
      start    Talu                lu.pe                    lu.pe
      1        Talu     lenition   lu.be                    lu.be
      2        Talu     apocope    lub                      lub
      2        Talu     devoicing  lup                      - (too early: apocope)  <- separate
        * apocope enabled devoicing: lu.be > lub
      5        Talu     hardening  - (too late: devoicing)  lup                     <- rejoin

    lu.pe 'wolf' in Coast
      century  dialect  change     sequential  simultaneous
      start    Talu                lu.pe       lu.pe
      1        Talu     lenition   lu.be       lu.be
      2        Talu     apocope    lub         lub
      2        Talu     devoicing  lup         - (too early: apocope)  <- separate
        * apocope enabled devoicing: lu.be > lub

    """
  expect_output("--trace wolf", wolf_and_cup, stdout)
}

test "a century that ends as it began has no separation, and reasons cross centuries"
    with scenarios {
  stdout = """
    kup.pam 'cup' in Talu
      century  dialect  change        sequential                   simultaneous
      start    Talu                   kup.pam                      kup.pam
      1        Talu     lenition      - (too early: degemination)  - (too early: degemination)
      3        Talu     m-loss        kup.pa                       kup.pa
      3        Talu     degemination  ku.pa                        ku.pa
      3        Talu     raising       ku.po                        - (too early: m-loss)
      3        Talu     lowering      - (too late: raising)        ku.po
        * m-loss enabled raising: kup.pam > kup.pa
        * raising blocked lowering: ku.pa > ku.po

    """
  expect_output("--trace cup --dialect Talu", wolf_and_cup, stdout)
}

test "a word that never separates has its marks, and a change can be both late and early"
    with scenarios {
  events = """
    word ade salt
    century 1
    change Talu apocope: e > 0 / _ #
    change Talu devoicing: d > t / _ #
    change Talu hardening: d > t
    century 2
    change Talu raising: e > i
    century 3
    change Talu paragoge: 0 > e / _ #
    """
  stdout = """
    a.de 'salt' in Talu
      century  dialect  change     sequential                                  simultaneous
      start    Talu                a.de                                        a.de
      1        Talu     apocope    ad                                          ad
      1        Talu     devoicing  at                                          - (too early: apocope)
      1        Talu     hardening  - (too late: devoicing)                     at
        * apocope enabled devoicing: a.de > ad
        * devoicing blocked hardening: ad > at
      2        Talu     raising    - (too late: apocope, too early: paragoge)  - (too late: apocope, too early: paragoge)
      3        Talu     paragoge   a.te                                        a.te

    """
  expect_output("--trace salt", language + events, stdout)
}

test "a change that lost names the first-written winner" with scenarios {
  events = """
    word tat father
    century 1
    change Talu final loss: t > 0 / _ #
    change Talu voicing: t > d / # _
    change Talu assibilation: \{t d} > s
    """
  stdout = """
    tat 'father' in Talu
      century  dialect  change        sequential  simultaneous
      start    Talu                   tat         tat
      1        Talu     final loss    ta          ta
      1        Talu     voicing       da          da
      1        Talu     assibilation  sa          - (lost to final loss)  <- separate
        * final loss blocked assibilation: tat > ta
        * voicing overlapped assibilation: ta > da

    """
  expect_output("--trace father", language + events, stdout)
}

test "a separation is on its century's last turn, and other words may be too long" with scenarios {
  stdout = """
    a.de 'sea salt' in Talu
      century  dialect  change        sequential               simultaneous
      start    Talu                   a.de                     a.de
      1        Talu     apocope       ad                       ad
      1        Talu     devoicing     at                       - (too early: apocope)
      1        Talu     hardening     - (too late: devoicing)  at
      1        Talu     assibilation  as                       - (too early: hardening)  <- separate
        * apocope enabled devoicing: a.de > ad
        * devoicing blocked hardening: ad > at
        * devoicing enabled assibilation: ad > at

    sal 'sea salt' in Talu
      century   dialect  change  sequential  simultaneous
      2 (loan)  Talu             sal         sal

    """
  expect_output(`--trace "sea salt"`, humming, stdout)
}

const sugar = language + """
  word lu sun
  century 1
  change Talu lenition: Stop > Voiced / V _ V
  change Talu m-loss: m > 0 / _ #
  century 2
  split Hill from Talu
  change Talu rounding: a > o
  change Hill apocope: e > 0 / _ #
  borrow Hill sukate sugar
  change Hill syncope: a > 0 / V C _ C V
  split Peak from Hill
  change Peak spirantization: Stop > h / V _ V
  change Hill raising: e > i
  """

const sugar_in_hill = """
  su.ka.te 'sugar' in Hill
    century   dialect  change    sequential           simultaneous
    1         Talu     lenition  - (before the loan)  - (before the loan)
    2         Hill     apocope   - (before the loan)  - (before the loan)
    2 (loan)  Hill               su.ka.te             su.ka.te
    2         Hill     syncope   suk.te               suk.te
    2         Hill     raising   suk.ti               suk.ti

  """

test "the changes that a loan came too late for go above its row" with scenarios {
  expect_output("--trace sugar --dialect Hill", sugar, sugar_in_hill)
}

test "a loan is traced in each dialect that inherits it" with scenarios {
  in_peak = """
    su.ka.te 'sugar' in Peak
      century   dialect  change          sequential             simultaneous
      1         Talu     lenition        - (before the loan)    - (before the loan)
      2         Hill     apocope         - (before the loan)    - (before the loan)
      2 (loan)  Hill                     su.ka.te               su.ka.te
      2         Hill     syncope         suk.te                 suk.te
      2         Peak     spirantization  - (too late: syncope)  suh.he               <- separate
        * syncope blocked spirantization: su.ka.te > suk.te

    """
  expect_output("--trace sugar", sugar, "{sugar_in_hill}\n{in_peak}")
}

test "a trace that matches no lineage exits with 2, and gives the gloss" with scenarios {
  (options, message) = each(
    ("--trace sugar --dialect Talu", "no word in Talu has the gloss 'sugar'"),
    ("--trace sugar --dialect Isle", "no word in Isle has the gloss 'sugar'"),
    ("--trace Sugar", "no word has the gloss 'Sugar'"),
    ("--trace=-ness", "no word has the gloss '-ness'"),
  )
  expect_refusal(options, sugar, 2, message)
}
