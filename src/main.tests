// These tests run the real main on a simulated machine.
import server/scenarios { CommandResult, run_command, start_command }

// The top of a history, for any test that isn't about the declarations. It has seven lines.
const language = """
  vowels a e i o u
  consonants p t k b d g s h l m n r
  class Stop = p t k
  class Voiced = b d g
  class Sonorant = m r l
  onsets tr dr
  language Talu

  """

const small_history = language + """
  word kaba sun
  word tak stone
  century 1
  split Coast from Talu
  change Coast apocope: V > 0 / _ #
  change Coast devoicing: b > p / _ #
  century 2
  borrow Coast siba sea salt
  """

// The simulated machine has one file, named "history".
fn with_tool(history: Str, scene: fn()) {
  scenarios.run(main, autostart: false, files: [("history", history)], scene)
}

// The history is standard input, unless the arguments begin with its file's name.
fn expect_result(arguments: Str, history: Str, expected: CommandResult) {
  input = if arguments.starts_with("history") { "" } else { history }
  with_tool(history, () => { expect run_command(arguments, input: input) == expected })
}

fn expect_output(arguments: Str, history: Str, stdout: Str) {
  expect_result(arguments, history, CommandResult { stdout })
}

fn expect_refusal(arguments: Str, history: Str, exit_code: u8, message: Str) {
  expect_result(arguments, history, CommandResult { exit_code, stderr: "soundstep: {message}\n" })
}

// A mistake in a history is refused in the same way, whatever the options.
fn expect_mistake(history: Str, line: Int, message: Str) {
  options = each("", "--words sequential", "--words simultaneous", "--trace father")
  expect_refusal(options, history, 1, "line {line}: {message}")
}

fn expect_too_long(options: Str, history: Str, gloss: Str, century: Int, mode: Mode) {
  verb = if options.starts_with("--words") { "list" } else { "compare" }
  message = "in century {century} of {mode.name} mode, '{gloss}' in Talu has more than "
    + "1,000 sounds, which is too many to {verb}"
  expect_refusal(options, history, 1, message)
}

test "the vocabulary is listed in either mode" with scenarios {
  expected = """
    Talu   ka.ba  sun
    Talu   tak    stone
    Coast  kap    sun
    Coast  tak    stone
    Coast  si.ba  sea salt

    """
  expect_output("history --words sequential", small_history, expected)
  expect_output("--words simultaneous", small_history, expected.replace("kap", "kab"))
}

test "each kind of trouble has its exit code" with scenarios {
  with_tool(small_history, () => {
    expect run_command("--words sequential x")
      == CommandResult { exit_code: 2, stderr: "soundstep: \"x\": no such file or folder\n" }
    expect run_command("--words sequential", input: [0xff])
      == CommandResult { exit_code: 2, stderr: "soundstep: the history isn't UTF-8 text\n" }
    expect run_command("history --words backward").exit_code == 2
    expect run_command("--help").stdout.contains("usage")
  })
}

test "a reader that goes away ends the tool with 141" with scenarios {
  with_tool(small_history, () => {
    process = start_command("history --words sequential")
    process.close_output()
    expect process.wait_for_exit(1m) == 141
  })
}

const talu: [u8] = embed "../examples/talu.history"
const talu_report: [u8] = embed "../examples/talu.report"

test "the example's diverging lineages are printed with their marks" with scenarios {
  expect_output("", talu.utf8_lossy(), talu_report.utf8_lossy())
}

test "the first separation names the dialect that it happened in" with scenarios {
  with_tool(small_history, () => {
    expect run_command("history").stdout.lines()[..2] == [
      "The two histories separate in century 1, at ka.ba 'sun' in Coast.",
      "Lineages that diverge: 1 of 5.",
    ]
  })
}

test "histories that agree, or have no words, never separate" with scenarios {
  agreeing = small_history.replace("b > p", "k > t")
  expect_output(
    "",
    each(agreeing, "vowels a\nconsonants p\nlanguage Talu"),
    "The two histories never separate.\n",
  )
}

test "one mode's words are listed even if they'd grow without bound in the other" with scenarios {
  expect_output(
    "--words sequential",
    doubling_in(:simultaneous),
    "Talu  sa    sun\nTalu  a.ta  father\n",
  )
  expect_output(
    "--words simultaneous",
    doubling_in(:sequential),
    "Talu  sa     sun\nTalu  at.ta  father\n",
  )
}

const clusters = language + """
  word alte high
  word atga stone
  century 1

  """

test "a class that changes place is refused, with its line and its name" with scenarios {
  (rule, class) =
    each(("Sonorant Stop > Stop Sonorant", "Stop"), ("Stop Voiced > Voiced", "Voiced"))
  message = "'{class}' changes place, but classes pair by position; "
    + "to ask for that pairing, put it in braces after the >, as \{{class}}"
  expect_mistake("{clusters}change Talu moving: {rule}\n", 11, message)
}

test "a class that keeps its place, or is in braces, pairs by position" with scenarios {
  changes = """
    change Talu voicing: Stop Voiced > Voiced Voiced
    change Talu pairing: Sonorant Stop > \{Stop} \{Sonorant}
    """
  expect_output("--words sequential", clusters + changes, "Talu  ak.re  high\nTalu  ad.ga  stone\n")
}

test "a loan's first row names its borrower, though dialects split off that century"
    with scenarios {
  events = """
    word sa sun
    century 1
    borrow Talu ade salt
    split Coast from Talu
    change Coast apocope: e > 0 / _ #
    change Coast devoicing: d > t / _ #
    split Isle from Coast
    """
  stdout = """
    The two histories separate in century 1, at a.de 'salt' in Coast.
    Lineages that diverge: 2 of 6.

    a.de 'salt' in Coast
      century   dialect  sequential               simultaneous
      1 (loan)  Talu     a.de                     a.de
      1         Coast    at (apocope, devoicing)  ad (apocope)  <- separate
        * apocope enabled devoicing: a.de > ad

    a.de 'salt' in Isle
      century   dialect  sequential               simultaneous
      1 (loan)  Talu     a.de                     a.de
      1         Isle     at (apocope, devoicing)  ad (apocope)  <- separate
        * apocope enabled devoicing: a.de > ad

    """
  expect_output("", language + events, stdout)
}

test "an overlap is printed beside the same change's loss" with scenarios {
  events = """
    word tat father
    century 1
    change Talu A: t > d / # _
    change Talu B: t > 0 / _ #
    change Talu C: \{t d} > s
    """
  stdout = """
    The two histories separate in century 1, at tat 'father' in Talu.
    Lineages that diverge: 1 of 1.

    tat 'father' in Talu
      century  dialect  sequential    simultaneous
      start    Talu     tat           tat
      1        Talu     sa (A, B, C)  da (A, B)     <- separate
        * A overlapped C: tat > dat
        * B blocked C: dat > da

    """
  expect_output("", language + events, stdout)
}

// Repeats these lines in each century from the first on.
fn for_centuries(count: Size, lines: Str) -> Text {
  List.filled_by(count, at => "century {at + 1}\n{lines}").join("")
}

const gemination = "change Talu gemination: t > t t\n"

// A history in which 'father' keeps doubling its t in this mode, and stays short in the other.
fn doubling_in(mode: Mode) -> Text {
  "{language}word sa sun\nword ata father\n" + match mode {
    // At once, only the first of these applies. In turn, each doubles the last one's work.
    :sequential => for_centuries(1, gemination.repeat(40))
    // In turn, these two undo each other. At once, the first doubles every t in every century.
    :simultaneous => for_centuries(40, "{gemination}change Talu degemination: t t > t\n")
  }
}

test "the comparison refuses a word that keeps doubling in either mode" with scenarios {
  expect_too_long("", doubling_in(:simultaneous), "father", 10, :simultaneous)
  expect_too_long("", doubling_in(:sequential), "father", 1, :sequential)
}

test "1,000 sounds can be compared or listed, and one more can't" with scenarios {
  thousand =
    "{language}word t hush\n" + for_centuries(3, "change Talu tenfold: t > t t t t t t t t t t\n")
  one_more = "{thousand}century 4\nchange Talu paragoge: 0 > e / _ #\n"
  shrunk = "{one_more}century 5\nchange Talu apocope: e > 0 / _ #\n"
  expect_output("", thousand, "The two histories never separate.\n")
  expect_too_long("", shrunk, "hush", 4, :sequential)

  mode = each(Mode.all)
  expect_output("--words {mode.name}", thousand, "Talu  {"t".repeat(1000)}  hush\n")
  expect_too_long("--words {mode.name}", each(one_more, shrunk), "hush", 4, mode)
}

test "a gloss is traced in each dialect that has it, with its own branch's changes" with scenarios {
  events = """
    word ade salt
    word sa sun
    century 1
    change Talu hardening: d > t
    split Coast from Talu
    change Coast raising: a > e
    century 2
    change Talu assibilation: d > s
    """
  talu_table = """
    a.de 'salt' in Talu
      century  dialect  change        sequential               simultaneous
      start    Talu                   a.de                     a.de
      1        Talu     hardening     a.te                     a.te
      2        Talu     assibilation  - (too late: hardening)  - (too late: hardening)

    """
  coast_table = """
    a.de 'salt' in Coast
      century  dialect  change     sequential  simultaneous
      start    Talu                a.de        a.de
      1        Talu     hardening  a.te        a.te
      1        Coast    raising    e.te        e.te

    """
  expect_output("--trace salt", language + events, "{talu_table}\n{coast_table}")
  expect_output("--trace salt --dialect Coast", language + events, coast_table)
}

const humming = language + """
  word ade sea salt
  word ma hum
  word ke salt
  century 1
  change Talu apocope: e > 0 / _ #
  change Talu devoicing: d > t / _ #
  change Talu hardening: d > t
  change Talu assibilation: t > s
  century 2
  borrow Talu sal sea salt
  change Talu tenfold: m > m m m m m m m m m m
  century 3
  change Talu tenfold: m > m m m m m m m m m m
  century 4
  change Talu tenfold: m > m m m m m m m m m m
  """

test "a traced word that gets too long is refused as in the comparison" with scenarios {
  expect_too_long("--trace hum", humming, "hum", 4, :sequential)
}

const sugar = language + """
  word lu sun
  century 1
  change Talu lenition: Stop > Voiced / V _ V
  change Talu m-loss: m > 0 / _ #
  century 2
  split Hill from Talu
  change Talu rounding: a > o
  change Hill apocope: e > 0 / _ #
  borrow Hill sukate sugar
  change Hill syncope: a > 0 / V C _ C V
  split Peak from Hill
  change Peak spirantization: Stop > h / V _ V
  change Hill raising: e > i
  """

test "a trace that matches no lineage exits with 2, and gives the gloss" with scenarios {
  (options, message) = each(
    ("--trace sugar --dialect Talu", "no word in Talu has the gloss 'sugar'"),
    ("--trace sugar --dialect Isle", "no word in Isle has the gloss 'sugar'"),
    ("--trace Sugar", "no word has the gloss 'Sugar'"),
    ("--trace=-ness", "no word has the gloss '-ness'"),
  )
  expect_refusal(options, sugar, 2, message)
}

test "options that don't go together exit with 2, before any mistake in the history"
    with scenarios {
  (options, message) = each(
    ("--trace sun --words sequential", "--trace can't be used with --words"),
    ("--dialect Talu", "--dialect needs --trace"),
    ("--dialect Talu --words sequential", "--dialect needs --trace"),
  )
  expect_refusal(options, "vowels a\nsing", 2, "{message} (see --help)")
}

test "a mistake in the history exits with 1, before a gloss that has no match" with scenarios {
  expect_mistake("vowels a\nsing", 2, "no line begins with 'sing'")
}

const sugar_in_hill = """
  su.ka.te 'sugar' in Hill
    century   dialect  change    sequential           simultaneous
    1         Talu     lenition  - (before the loan)  - (before the loan)
    2         Hill     apocope   - (before the loan)  - (before the loan)
    2 (loan)  Hill               su.ka.te             su.ka.te
    2         Hill     syncope   suk.te               suk.te
    2         Hill     raising   suk.ti               suk.ti

  """

test "the changes that a loan came too late for go above its row" with scenarios {
  expect_output("--trace sugar --dialect Hill", sugar, sugar_in_hill)
}

const wolf_and_cup = language + """
  word lupe wolf
  word kuppam cup
  century 1
  change Talu lenition: Stop > Voiced / V _ V
  century 2
  change Talu apocope: e > 0 / _ #
  change Talu devoicing: Voiced > Stop / _ #
  century 3
  split Coast from Talu
  change Talu m-loss: m > 0 / _ #
  change Talu degemination: p p > p
  change Talu raising: a > o / _ #
  change Talu lowering: a > o
  century 5
  change Talu hardening: b > p / _ #
  """

test "a trace shows where a word separates and rejoins, with its marks" with scenarios {
  stdout = """
    lu.pe 'wolf' in Talu
      century  dialect  change     sequential               simultaneous
      start    Talu                lu.pe                    lu.pe
      1        Talu     lenition   lu.be                    lu.be
      2        Talu     apocope    lub                      lub
      2        Talu     devoicing  lup                      - (too early: apocope)  <- separate
        * apocope enabled devoicing: lu.be > lub
      5        Talu     hardening  - (too late: devoicing)  lup                     <- rejoin

    lu.pe 'wolf' in Coast
      century  dialect  change     sequential  simultaneous
      start    Talu                lu.pe       lu.pe
      1        Talu     lenition   lu.be       lu.be
      2        Talu     apocope    lub         lub
      2        Talu     devoicing  lup         - (too early: apocope)  <- separate
        * apocope enabled devoicing: lu.be > lub

    """
  expect_output("--trace wolf", wolf_and_cup, stdout)
}

test "a word that never separates has its marks, and a change can be both late and early"
    with scenarios {
  events = """
    word ade salt
    century 1
    change Talu apocope: e > 0 / _ #
    change Talu devoicing: d > t / _ #
    change Talu hardening: d > t
    century 2
    change Talu raising: e > i
    century 3
    change Talu paragoge: 0 > e / _ #
    """
  stdout = """
    a.de 'salt' in Talu
      century  dialect  change     sequential                                  simultaneous
      start    Talu                a.de                                        a.de
      1        Talu     apocope    ad                                          ad
      1        Talu     devoicing  at                                          - (too early: apocope)
      1        Talu     hardening  - (too late: devoicing)                     at
        * apocope enabled devoicing: a.de > ad
        * devoicing blocked hardening: ad > at
      2        Talu     raising    - (too late: apocope, too early: paragoge)  - (too late: apocope, too early: paragoge)
      3        Talu     paragoge   a.te                                        a.te

    """
  expect_output("--trace salt", language + events, stdout)
}

test "a loan is traced in each dialect that inherits it" with scenarios {
  in_peak = """
    su.ka.te 'sugar' in Peak
      century   dialect  change          sequential             simultaneous
      1         Talu     lenition        - (before the loan)    - (before the loan)
      2         Hill     apocope         - (before the loan)    - (before the loan)
      2 (loan)  Hill                     su.ka.te               su.ka.te
      2         Hill     syncope         suk.te                 suk.te
      2         Peak     spirantization  - (too late: syncope)  suh.he               <- separate
        * syncope blocked spirantization: su.ka.te > suk.te

    """
  expect_output("--trace sugar", sugar, "{sugar_in_hill}\n{in_peak}")
}

test "a change that lost names the first-written winner" with scenarios {
  events = """
    word tat father
    century 1
    change Talu final loss: t > 0 / _ #
    change Talu voicing: t > d / # _
    change Talu assibilation: \{t d} > s
    """
  stdout = """
    tat 'father' in Talu
      century  dialect  change        sequential  simultaneous
      start    Talu                   tat         tat
      1        Talu     final loss    ta          ta
      1        Talu     voicing       da          da
      1        Talu     assibilation  sa          - (lost to final loss)  <- separate
        * final loss blocked assibilation: tat > ta
        * voicing overlapped assibilation: ta > da

    """
  expect_output("--trace father", language + events, stdout)
}

test "a century that ends as it began has no separation, and reasons cross centuries"
    with scenarios {
  stdout = """
    kup.pam 'cup' in Talu
      century  dialect  change        sequential                   simultaneous
      start    Talu                   kup.pam                      kup.pam
      1        Talu     lenition      - (too early: degemination)  - (too early: degemination)
      3        Talu     m-loss        kup.pa                       kup.pa
      3        Talu     degemination  ku.pa                        ku.pa
      3        Talu     raising       ku.po                        - (too early: m-loss)
      3        Talu     lowering      - (too late: raising)        ku.po
        * m-loss enabled raising: kup.pam > kup.pa
        * raising blocked lowering: ku.pa > ku.po

    """
  expect_output("--trace cup --dialect Talu", wolf_and_cup, stdout)
}

test "a separation is on its century's last turn, and other words may be too long" with scenarios {
  stdout = """
    a.de 'sea salt' in Talu
      century  dialect  change        sequential               simultaneous
      start    Talu                   a.de                     a.de
      1        Talu     apocope       ad                       ad
      1        Talu     devoicing     at                       - (too early: apocope)
      1        Talu     hardening     - (too late: devoicing)  at
      1        Talu     assibilation  as                       - (too early: hardening)  <- separate
        * apocope enabled devoicing: a.de > ad
        * devoicing blocked hardening: ad > at
        * devoicing enabled assibilation: ad > at

    sal 'sea salt' in Talu
      century   dialect  change  sequential  simultaneous
      2 (loan)  Talu             sal         sal

    """
  expect_output(`--trace "sea salt"`, humming, stdout)
}

test "a word is listed without the signs that it was typed with" with scenarios {
  events = """
    word *ˈlu.pe wolf
    word lupe plain wolf
    word ˌka.piˈta head
    word *imaru night
    word ˈson.t-ra river
    century 1
    change Talu lenition: Stop > Voiced / V _ V
    century 2
    change Talu apocope: e > 0 / _ #
    change Talu devoicing: Voiced > Stop / _ #
    """
  stdout = """
    Talu  lup       wolf
    Talu  lup       plain wolf
    Talu  ka.bi.da  head
    Talu  i.ma.ru   night
    Talu  son.tra   river

    """
  expect_output("--words sequential", language + events, stdout)
}

test "words and loans are compared without their signs" with scenarios {
  events = """
    word *ˈlu.pe wolf
    word ka.ˈpi.ta head
    century 1
    change Talu lenition: Stop > Voiced / V _ V
    century 2
    borrow Talu suˈka.de sugar
    change Talu apocope: e > 0 / _ #
    change Talu devoicing: Voiced > Stop / _ #
    """
  stdout = """
    The two histories separate in century 2, at lu.pe 'wolf' in Talu.
    Lineages that diverge: 2 of 3.

    lu.pe 'wolf' in Talu
      century  dialect  sequential                simultaneous
      start    Talu     lu.pe                     lu.pe
      1        Talu     lu.be (lenition)          lu.be (lenition)
      2        Talu     lup (apocope, devoicing)  lub (apocope)     <- separate
        * apocope enabled devoicing: lu.be > lub

    su.ka.de 'sugar' in Talu
      century   dialect  sequential                   simultaneous
      2 (loan)  Talu     su.ka.de                     su.ka.de
      2         Talu     su.kat (apocope, devoicing)  su.kad (apocope)  <- separate
        * apocope enabled devoicing: su.ka.de > su.kad

    """
  expect_output("", language + events, stdout)
}

test "syllables are divided by the usual rule, wherever the dots were typed" with scenarios {
  events = """
    word lup.e wolf
    word sont.ra river
    word .ka..taˈˌ house
    word a.kta deed
    century 1
    change Talu weakening: Stop > h / _ .
    """
  stdout = """
    Talu  lu.pe    wolf
    Talu  son.tra  river
    Talu  ka.ta    house
    Talu  ah.ta    deed

    """
  expect_output("--words simultaneous", language + events, stdout)
}

test "a traced loan loses its signs, and its gloss keeps them" with scenarios {
  events = """
    word lupe wolf
    century 1
    change Talu lenition: Stop > Voiced / V _ V
    century 2
    borrow Talu *ˌsu.kaˈte *sugar (n.)
    change Talu apocope: e > 0 / _ #
    change Talu devoicing: Voiced > Stop / _ #
    """
  stdout = """
    su.ka.te '*sugar (n.)' in Talu
      century   dialect  change    sequential           simultaneous
      1         Talu     lenition  - (before the loan)  - (before the loan)
      2 (loan)  Talu               su.ka.te             su.ka.te
      2         Talu     apocope   su.kat               su.kat

    """
  expect_output(`--trace "*sugar (n.)"`, language + events, stdout)
}

test "a spelling that's refused is quoted as it was typed" with scenarios {
  (history, line, spelling) = each(
    (language + "word lupe wolf\nword *ˈ. nothing\n", 9, "*ˈ."),
    (language + "word *lu.pe wolf\nword ka*ta house\n", 9, "ka*ta"),
    (language + "word ˈlu.pe wolf\ncentury 1\nborrow Talu *ˈzu.ka sugar\n", 10, "*ˈzu.ka"),
    (language.replace("tr dr", "tr .dr") + "word lu.pe wolf\n", 6, ".dr"),
  )
  expect_mistake(history, line, "'{spelling}' isn't made of the declared sounds")
}

test "a dictionary's stress is refused where stress is part of a sound" with scenarios {
  input = """
    vowels a ˈa ə
    consonants t
    language Talu
    word tˈa.ta father
    word ˈta.ta uncle
    century 1
    change Talu reduction: a > ə
    """
  message = "'ˈta.ta' would lose a ˈ, but this history writes stress as part of a sound"
  expect_mistake(input, 5, message)
}

test "a set that changes place is refused, with its line and its sounds" with scenarios {
  (rule, set) = each((`{r l} {t k} > {t k} {r l}`, `{t k}`), (`{t k}{d g} > { d  g }`, `{d g}`))
  message = "'{set}' changes place, but sets pair by position; write the change sound by sound"
  expect_mistake("{clusters}change Talu metathesis: {rule}\n", 11, message)
}

test "a sound that's declared too late for a class is refused" with scenarios {
  input = """
    vowels a
    consonants t d
    class Vowel = V
    vowels e
    language Talu
    word ete summer
    century 1
    change Talu lenition: t > d / Vowel _ Vowel
    """
  expect_mistake(input, 4, "the class 'Vowel' has already used V; declare the sounds above it")
}

test "a sound that's declared too late for an onset is refused" with scenarios {
  input = "vowels a\nconsonants t s r\nonsets tsr\nconsonants ts\nlanguage Talu\nword atsra star\n"
  expect_mistake(input, 4, "the onset 'tsr' would be cut differently; declare the sounds above it")
}

test "a change that looks past the word's edge is refused" with scenarios {
  input = "{language}word tate father\ncentury 1\nchange Talu elision: e > 0 / _ # V\n"
  expect_mistake(input, 10, "the environment looks past a #, but a change sees only one word")
}

test "--words refuses a word that keeps doubling in the chosen mode" with scenarios {
  expect_too_long("--words simultaneous", doubling_in(:simultaneous), "father", 10, :simultaneous)
  expect_too_long("--words sequential", doubling_in(:sequential), "father", 1, :sequential)
}

test "a history that only comes close to each slip is accepted" with scenarios {
  input = """
    vowels a e ˈa ə
    class Vowel = V
    consonants t k d r l s
    class Stop = t k
    onsets t-sr
    consonants ts
    language Talu
    word ˌka.tˈa.ta father
    word ˈal.te high
    word et-sre river
    century 1
    change Talu lenition: t > d / Vowel _ Vowel
    change Talu reduction: a > ə
    change Talu exchange: \{r l} \{t k} > \{l r} \{t k}
    change Talu apocope: e > 0 / Stop _ # .
    """
  stdout = """
    Talu  kə.dˈa.də  father
    Talu  ˈart       high
    Talu  e.t-s-r-e  river

    """
  expect_output("--words sequential", input, stdout)
}

test "the earliest separation comes first, even before century 0 and if it heals" with scenarios {
  events = """
    word ade salt
    word epapa river
    century -2
    change Talu harmony: a > e / e C _
    century 0
    change Talu apocope: e > 0 / d _ #
    change Talu devoicing: d > t / _ #
    century 3
    change Talu raising: a > e / _ #
    """
  stdout = """
    The two histories separate in century -2, at e.pa.pa 'river' in Talu.
    Lineages that diverge: 2 of 2.

    e.pa.pa 'river' in Talu
      century  dialect  sequential         simultaneous
      start    Talu     e.pa.pa            e.pa.pa
      -2       Talu     e.pe.pe (harmony)  e.pe.pa (harmony)  <- separate
        * harmony enabled itself: e.pa.pa > e.pe.pa
      3        Talu     e.pe.pe            e.pe.pe (raising)  <- rejoin

    a.de 'salt' in Talu
      century  dialect  sequential               simultaneous
      start    Talu     a.de                     a.de
      0        Talu     at (apocope, devoicing)  ad (apocope)  <- separate
        * apocope enabled devoicing: a.de > ad

    """
  expect_output("", language + events, stdout)
}

test "simultaneous changes swap sounds and compete for places, and a lost word can come back"
    with scenarios {
  events = """
    word pate swap
    word ooo three
    word sta stand
    word i go
    century 1
    change Talu raising: a > e
    change Talu lowering: e > a
    change Talu merger: o o > i
    change Talu prothesis: 0 > e / # _ s
    change Talu rival: 0 > i / # _ s
    change Talu loss: i > 0
    split Coast from Talu
    century 2
    change Coast filling: 0 > h / # _ #
    """
  stdout = """
    Talu   pe.ta  swap
    Talu   i.o    three
    Talu   es.te  stand
    Talu   ∅      go
    Coast  pe.ta  swap
    Coast  i.o    three
    Coast  es.te  stand
    Coast  h      go

    """
  expect_output("--words simultaneous", language + events, stdout)
}

test "a sign keeps two sounds apart, as a hyphen does" with scenarios {
  input = """
    vowels a
    consonants t h th s
    language Talu
    word atha one
    word at.ha two
    word atˈha three
    word t-ha four
    century 1
    change Talu assibilation: th > s
    """
  stdout = """
    Talu  a.sa   one
    Talu  at.ha  two
    Talu  at.ha  three
    Talu  t-h-a  four

    """
  expect_output("--words sequential", input, stdout)
}

test "a gloss that begins with a hyphen is traced, from a file as Windows saves it" with scenarios {
  events = "word ate -ness\ncentury 1\nchange Talu lenition: t > d / V _ V\n"
  saved = "\u{feff}# A suffix.\n{language}\n{events}".replace("\n", "\r\n")
  stdout = """
    a.te '-ness' in Talu
      century  dialect  change    sequential  simultaneous
      start    Talu               a.te        a.te
      1        Talu     lenition  a.de        a.de

    """
  expect_output("history --trace=-ness", saved, stdout)
}

test "a word that's typed too long has until the first turn's end, or its century's"
    with scenarios {
  events = """
    word {"t".repeat(1000)}e hush
    century 1
    change Talu raising: a > e
    change Talu apocope: e > 0 / _ #
    """
  expect_output("--words simultaneous", language + events, "Talu  {"t".repeat(1000)}  hush\n")
  expect_too_long("--words sequential", language + events, "hush", 1, :sequential)
}

test "the refusal names the first word, and the mode in which it got too long first"
    with scenarios {
  // 'hum' is too long in century 1. 'hush' is in century 4 at once, and in century 5 in turn.
  undone = "change Talu tenfold: t >{" t".repeat(10)}\nchange Talu undoing:{" t".repeat(10)} > t\n"
  events = "word t hush\nword d hum\n"
    + for_centuries(4, undone + "change Talu humming: d >{" d".repeat(10)}\n".repeat(4))
    + "century 5\nchange Talu growth: t >{" t".repeat(1001)}\n"
  expect_too_long("", language + events, "hush", 4, :simultaneous)
}
