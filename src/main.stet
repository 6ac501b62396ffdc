// soundstep [HISTORY] [--words MODE | --trace GLOSS [--dialect NAME]]
import cli
import io
import system
import ./history { History }
import ./lineage { Lineage, Selection }
import ./mode { Mode }
import ./reader
import ./report
import ./sequential
import ./simultaneous
import ./vocabulary

const max_sounds = 1000  // This is for one word.

// Runs a language's history with its sound changes applied in sequence and simultaneously.
data Options {
  history: cli.File?,  // the history file, or else standard input
  words: Mode?,        // list the final vocabulary in one mode, and don't compare
  gloss: Text?,        // trace the words with this gloss change by change, and don't compare
  dialect: Text?,      // trace only those that end in this dialect
}
  where words is none or gloss is none, "--trace can't be used with --words",
    dialect is none or gloss is not none, "--dialect needs --trace"

Options is cli.Cli {
  history as "HISTORY", words as "--words", gloss as "--trace GLOSS", dialect as "--dialect NAME"
}

type Failure = bad_history(Text) | no_match(Text) | read_failed(Text) | write_failed(Text)

fn read_input(file: cli.File?) -> List<u8> {
  input = if file is some(named) { io.reader(named.path()) } else { io.stdin() }
  input.read_all()
}

fn lineages_within_limit(history: History, selection: Selection) -> List<Lineage> {
  lineage.follow_all(history, max_sounds, selection) catch e {
    fail Failure.bad_history(report.too_long(history, e, max_sounds, "compare"))
  }
}

fn list_words(history: History, mode: Mode) -> Text {
  forms = vocabulary.final_forms(history, mode, max_sounds) catch e {
    fail Failure.bad_history(report.too_long(history, e, max_sounds, "list"))
  }

  report.vocabulary(history, forms)
}

fn trace_gloss(history: History, gloss: Str, dialect: Text?) -> Text {
  lineages = lineages_within_limit(history, Selection { gloss, dialect })
  if lineages.is_empty() { fail Failure.no_match(report.no_match(gloss, dialect)) }
  report.traces(history, lineages)
}

fn run(options: Options) {
  // A word can grow without bound in one mode alone, so listing the other's words never runs it.
  claim if options.words == :sequential { simultaneous.choose never called }
  claim if options.words == :simultaneous { sequential.run_within never called }

  bytes = read_input(options.history) catch e { fail Failure.read_failed("{e}") }
  text = bytes.utf8() else fail Failure.read_failed("the history isn't UTF-8 text")
  history = reader.read(text) catch e { fail Failure.bad_history("line {e.line}: {e.message}") }
  output = if options.words is some(mode) {
    list_words(history, mode)
  } else if options.gloss is some(gloss) {
    trace_gloss(history, gloss, options.dialect)
  } else {
    report.comparison(history, lineages_within_limit(history, Selection {}))
  }

  io.with_stdout(add => add(output)) catch e {
    fail Failure.write_failed("the output is incomplete: {e.text()}")
  }
}

fn report_error(exit_code: u8, message: Str) -> u8 {
  io.report(exit_code, "soundstep: {system.unquoted_line(message)}")
}

fn main() -> u8 {
  options = cli.read<Options>("soundstep") catch e { return cli.report(e) }
  run(options) catch failure {
    return match failure {
      :bad_history(message) => report_error(1, message)
      :no_match(message) | :read_failed(message) => report_error(2, message)
      :write_failed(message) => report_error(3, message)
    }
  }

  0
}
