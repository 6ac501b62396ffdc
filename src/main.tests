// Runs the real main on a simulated machine. This file has what the command's tests share, and
// those of its options, input and output. Each other subject has a file in command/.
import server/scenarios { CommandResult, run_command, start_command }

// The top of a history, for any test that isn't about the declarations. It has seven lines.
pub const language = """
  vowels a e i o u
  consonants p t k b d g s h l m n r
  class Stop = p t k
  class Voiced = b d g
  class Sonorant = m r l
  onsets tr dr
  language Talu

  """

pub const small_history = language + """
  word kaba sun
  word tak stone
  century 1
  split Coast from Talu
  change Coast apocope: V > 0 / _ #
  change Coast devoicing: b > p / _ #
  century 2
  borrow Coast siba sea salt
  """

// Here 'hum' gets too long, and the other words don't.
pub const humming = language + """
  word ade sea salt
  word ma hum
  word ke salt
  century 1
  change Talu apocope: e > 0 / _ #
  change Talu devoicing: d > t / _ #
  change Talu hardening: d > t
  change Talu assibilation: t > s
  century 2
  borrow Talu sal sea salt
  change Talu tenfold: m > m m m m m m m m m m
  century 3
  change Talu tenfold: m > m m m m m m m m m m
  century 4
  change Talu tenfold: m > m m m m m m m m m m
  """

// The simulated machine has one file, named "history".
pub fn with_tool(history: Str, scene: fn()) {
  scenarios.run(main, autostart: false, files: [("history", history)], scene)
}

// The history is standard input, unless the arguments begin with its file's name.
fn expect_result(arguments: Str, history: Str, expected: CommandResult) {
  input = if arguments.starts_with("history") { "" } else { history }
  with_tool(history, () => { expect run_command(arguments, input: input) == expected })
}

pub fn expect_output(arguments: Str, history: Str, stdout: Str) {
  expect_result(arguments, history, CommandResult { stdout })
}

pub fn expect_refusal(arguments: Str, history: Str, exit_code: u8, message: Str) {
  expect_result(arguments, history, CommandResult { exit_code, stderr: "soundstep: {message}\n" })
}

test "each kind of trouble has its exit code" with scenarios {
  with_tool(small_history, () => {
    expect run_command("--words sequential x")
      == CommandResult { exit_code: 2, stderr: "soundstep: \"x\": no such file or folder\n" }
    expect run_command("--words sequential", input: [0xff])
      == CommandResult { exit_code: 2, stderr: "soundstep: the history isn't UTF-8 text\n" }
    expect run_command("history --words backward").exit_code == 2
    expect run_command("--help").stdout.contains("usage")
  })
}

test "options that don't go together exit with 2, before any mistake in the history"
    with scenarios {
  (options, message) = each(
    ("--trace sun --words sequential", "--trace can't be used with --words"),
    ("--dialect Talu", "--dialect needs --trace"),
    ("--dialect Talu --words sequential", "--dialect needs --trace"),
  )
  expect_refusal(options, "vowels a\nsing", 2, "{message} (see --help)")
}

test "a reader that goes away ends the tool with 141" with scenarios {
  with_tool(small_history, () => {
    process = start_command("history --words sequential")
    process.close_output()
    expect process.wait_for_exit(1m) == 141
  })
}
