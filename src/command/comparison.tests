// Tests of the comparison that's printed when there's no option.
import server/scenarios { run_command }
import /src/main { expect_output, language, small_history, with_tool }

const readme: [u8] = embed "../../README.md"
const wolf: [u8] = embed "../../examples/wolf.history"

test "README.md shows its first history whole, and all that it prints" with scenarios {
  unindented = readme.utf8_lossy().replace("\n    ", "\n")
  with_tool(wolf.utf8_lossy(), () => {
    result = run_command("history")
    expect result.exit_code == 0
    expect unindented.contains("\n\n{wolf.utf8_lossy()}\n")
    expect unindented.contains("\n\n{result.stdout}\n")
  })
}

const talu: [u8] = embed "../../examples/talu.history"
const talu_report: [u8] = embed "../../examples/talu.report"

test "the example's diverging lineages are printed with their marks" with scenarios {
  expect_output("", talu.utf8_lossy(), talu_report.utf8_lossy())
}

test "the first separation names the dialect that it happened in" with scenarios {
  with_tool(small_history, () => {
    expect run_command("history").stdout.lines()[..2] == [
      "The two histories separate in century 1, at ka.ba 'sun' in Coast.",
      "Lineages that diverge: 1 of 5.",
    ]
  })
}

test "the earliest separation comes first, even before century 0 and if it heals" with scenarios {
  events = """
    word ade salt
    word epapa river
    century -2
    change Talu harmony: a > e / e C _
    century 0
    change Talu apocope: e > 0 / d _ #
    change Talu devoicing: d > t / _ #
    century 3
    change Talu raising: a > e / _ #
    """
  stdout = """
    The two histories separate in century -2, at e.pa.pa 'river' in Talu.
    Lineages that diverge: 2 of 2.

    e.pa.pa 'river' in Talu
      century  dialect  sequential         simultaneous
      start    Talu     e.pa.pa            e.pa.pa
      -2       Talu     e.pe.pe (harmony)  e.pe.pa (harmony)  <- separate
        * harmony enabled itself: e.pa.pa > e.pe.pa
      3        Talu     e.pe.pe            e.pe.pe (raising)  <- rejoin

    a.de 'salt' in Talu
      century  dialect  sequential               simultaneous
      start    Talu     a.de                     a.de
      0        Talu     at (apocope, devoicing)  ad (apocope)  <- separate
        * apocope enabled devoicing: a.de > ad

    """
  expect_output("", language + events, stdout)
}

test "histories that agree, or have no words, never separate" with scenarios {
  agreeing = small_history.replace("b > p", "k > t")
  expect_output(
    "",
    each(agreeing, "vowels a\nconsonants p\nlanguage Talu"),
    "The two histories never separate.\n",
  )
}

test "a loan's first row names its borrower, though dialects split off that century"
    with scenarios {
  events = """
    word sa sun
    century 1
    borrow Talu ade salt
    split Coast from Talu
    change Coast apocope: e > 0 / _ #
    change Coast devoicing: d > t / _ #
    split Isle from Coast
    """
  stdout = """
    The two histories separate in century 1, at a.de 'salt' in Coast.
    Lineages that diverge: 2 of 6.

    a.de 'salt' in Coast
      century   dialect  sequential               simultaneous
      1 (loan)  Talu     a.de                     a.de
      1         Coast    at (apocope, devoicing)  ad (apocope)  <- separate
        * apocope enabled devoicing: a.de > ad

    a.de 'salt' in Isle
      century   dialect  sequential               simultaneous
      1 (loan)  Talu     a.de                     a.de
      1         Isle     at (apocope, devoicing)  ad (apocope)  <- separate
        * apocope enabled devoicing: a.de > ad

    """
  expect_output("", language + events, stdout)
}

test "an overlap is printed beside the same change's loss" with scenarios {
  events = """
    word tat father
    century 1
    change Talu A: t > d / # _
    change Talu B: t > 0 / _ #
    change Talu C: \{t d} > s
    """
  stdout = """
    The two histories separate in century 1, at tat 'father' in Talu.
    Lineages that diverge: 1 of 1.

    tat 'father' in Talu
      century  dialect  sequential    simultaneous
      start    Talu     tat           tat
      1        Talu     sa (A, B, C)  da (A, B)     <- separate
        * A overlapped C: tat > dat
        * B blocked C: dat > da

    """
  expect_output("", language + events, stdout)
}
