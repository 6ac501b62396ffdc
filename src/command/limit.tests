// Tests of the limit on a word's length, in the comparison, a trace and --words.
import server/scenarios
import /src/main { expect_output, expect_refusal, humming, language }
import /src/mode { Mode }

fn expect_too_long(options: Str, history: Str, gloss: Str, century: Int, mode: Mode) {
  verb = if options.starts_with("--words") { "list" } else { "compare" }
  message = "in century {century} of {mode.name} mode, '{gloss}' in Talu has more than "
    + "1,000 sounds, which is too many to {verb}"
  expect_refusal(options, history, 1, message)
}

// Repeats these lines in each century from the first on.
fn for_centuries(count: Size, lines: Str) -> Text {
  List.filled_by(count, at => "century {at + 1}\n{lines}").join("")
}

test "1,000 sounds can be compared or listed, and one more can't" with scenarios {
  thousand =
    "{language}word t hush\n" + for_centuries(3, "change Talu tenfold: t > t t t t t t t t t t\n")
  one_more = "{thousand}century 4\nchange Talu paragoge: 0 > e / _ #\n"
  shrunk = "{one_more}century 5\nchange Talu apocope: e > 0 / _ #\n"
  expect_output("", thousand, "The two histories never separate.\n")
  expect_too_long("", shrunk, "hush", 4, :sequential)

  mode = each(Mode.all)
  expect_output("--words {mode.name}", thousand, "Talu  {"t".repeat(1000)}  hush\n")
  expect_too_long("--words {mode.name}", each(one_more, shrunk), "hush", 4, mode)
}

test "a word that's typed too long has until the first turn's end, or its century's"
    with scenarios {
  events = """
    word {"t".repeat(1000)}e hush
    century 1
    change Talu raising: a > e
    change Talu apocope: e > 0 / _ #
    """
  expect_output("--words simultaneous", language + events, "Talu  {"t".repeat(1000)}  hush\n")
  expect_too_long("--words sequential", language + events, "hush", 1, :sequential)
}

const gemination = "change Talu gemination: t > t t\n"

// A history in which 'father' keeps doubling its t in this mode, and stays short in the other.
fn doubling_in(mode: Mode) -> Text {
  "{language}word sa sun\nword ata father\n" + match mode {
    // At once, only the first of these applies. In turn, each doubles the last one's work.
    :sequential => for_centuries(1, gemination.repeat(40))
    // In turn, these two undo each other. At once, the first doubles every t in every century.
    :simultaneous => for_centuries(40, "{gemination}change Talu degemination: t t > t\n")
  }
}

test "the comparison refuses a word that keeps doubling in either mode" with scenarios {
  expect_too_long("", doubling_in(:simultaneous), "father", 10, :simultaneous)
  expect_too_long("", doubling_in(:sequential), "father", 1, :sequential)
}

test "--words refuses a word that keeps doubling in the chosen mode" with scenarios {
  expect_too_long("--words simultaneous", doubling_in(:simultaneous), "father", 10, :simultaneous)
  expect_too_long("--words sequential", doubling_in(:sequential), "father", 1, :sequential)
}

test "one mode's words are listed even if they'd grow without bound in the other" with scenarios {
  expect_output(
    "--words sequential",
    doubling_in(:simultaneous),
    "Talu  sa    sun\nTalu  a.ta  father\n",
  )
  expect_output(
    "--words simultaneous",
    doubling_in(:sequential),
    "Talu  sa     sun\nTalu  at.ta  father\n",
  )
}

test "the refusal names the first word, and the mode in which it got too long first"
    with scenarios {
  // 'hum' is too long in century 1. 'hush' is in century 4 at once, and in century 5 in turn.
  undone = "change Talu tenfold: t >{" t".repeat(10)}\nchange Talu undoing:{" t".repeat(10)} > t\n"
  events = "word t hush\nword d hum\n"
    + for_centuries(4, undone + "change Talu humming: d >{" d".repeat(10)}\n".repeat(4))
    + "century 5\nchange Talu growth: t >{" t".repeat(1001)}\n"
  expect_too_long("", language + events, "hush", 4, :simultaneous)
}

test "a traced word that gets too long is refused as in the comparison" with scenarios {
  expect_too_long("--trace hum", humming, "hum", 4, :sequential)
}
