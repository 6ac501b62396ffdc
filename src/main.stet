// soundstep [HISTORY] [--words MODE]
import cli
import io
import system
import ./history { History }
import ./lineage { Mode }
import ./reader
import ./report
import ./sequential
import ./simultaneous
import ./vocabulary

const max_compared_sounds = 1000  // This is for one word. --words has no limit.

// Runs a language's history with its sound changes applied in sequence and simultaneously.
data Options {
  history: cli.File?,  // the history file, or else standard input
  words: Mode?,        // list the final vocabulary in one mode, and don't compare
}

Options is cli.Cli { history as "HISTORY", words as "--words" }

type Failure = bad_history(Text) | read_failed(Text) | write_failed(Text)

fn read_input(file: cli.File?) -> List<u8> {
  input = if file is some(named) { io.reader(named.path()) } else { io.stdin() }
  input.read_all()
}

fn compare(history: History) -> Text {
  lineages = lineage.trace_all(history, max_compared_sounds) catch e {
    fail Failure.bad_history(report.too_long(history, e, max_compared_sounds))
  }

  report.comparison(history, lineages)
}

fn run(options: Options) {
  // A word can grow without bound in one mode alone, so listing the other's words never runs it.
  claim if options.words == :sequential { simultaneous.choose never called }
  claim if options.words == :simultaneous { sequential.run_within never called }

  bytes = read_input(options.history) catch e { fail Failure.read_failed("{e}") }
  text = bytes.utf8() else fail Failure.read_failed("the history isn't UTF-8 text")
  history = reader.read(text) catch e { fail Failure.bad_history("line {e.line}: {e.message}") }
  output = match options.words {
    some(mode) => report.vocabulary(history, vocabulary.final_forms(history, mode))
    none => compare(history)
  }

  io.with_stdout(add => add(output)) catch e {
    fail Failure.write_failed("the output is incomplete: {e.text()}")
  }
}

fn report_error(exit_code: u8, message: Str) -> u8 {
  io.report(exit_code, "soundstep: {system.unquoted_line(message)}")
}

fn main() -> u8 {
  options = cli.read<Options>("soundstep") catch e { return cli.report(e) }
  run(options) catch failure {
    return match failure {
      :bad_history(message) => report_error(1, message)
      :read_failed(message) => report_error(2, message)
      :write_failed(message) => report_error(3, message)
    }
  }

  0
}
