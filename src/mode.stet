// Takes a word through one century in one mode, within the limit on its length. The comparison does
// that in both modes, and --words in just one.
import ./change { Change }
import ./history { Dialect }
import ./sequential { Step }
import ./simultaneous { Choice }
import ./syllables { Divider, Form }

pub type Mode = sequential | simultaneous

// What one mode made of a word in one century, and the names of the changes that applied.
pub data Outcome { form: Form, applied: List<Text> }

// Whether one century's changes make this of `before`, by the mode's rules and within the limit.
pub spec fn Mode.makes(self, changes: [Change], before: Form, after: Outcome, limit: Int) -> Bool {
  if not after.form.is_divided() { return false }
  if after.applied.is_empty() and after.form != before { return false }

  match self {
    :sequential => any steps: List<Step> {
      sequential.is_run(changes, before, steps, after.form)
        and sequential.turns_end_within(steps, after.form, limit)
        and steps.is_empty() == after.applied.is_empty()
    }
    :simultaneous => any choices: List<Choice> {
      simultaneous.are_chosen(changes, before, choices)
        and after.form.sounds == simultaneous.with_rewrites(before.sounds, choices)
        and after.form.sounds.size <= limit
        and choices.is_empty() == after.applied.is_empty()
    }
  }
}

// Whether one century's changes take `before` past the limit.
pub spec fn Mode.outgrows(self, changes: [Change], before: Form, limit: Int) -> Bool {
  match self {
    :sequential => sequential.outgrows(changes, before, limit)
    :simultaneous => simultaneous.outgrows(changes, before, limit)
  }
}

fn names(changes: [Change], take applied: List<Size>) -> List<Text> {
  claim result.is_empty() == (old applied).is_empty()

  applied.dedup()
  applied.map(index => changes[index].name)
}

// Returns none if the word gets more than `limit` sounds. Most centuries leave a word alone, so
// `before` is taken, to be handed back without a copy.
pub fn Mode.run_century(
  self,
  divider: Divider,
  changes: [Change],
  take before: Form,
  limit: Int,
) -> Outcome? {
  proved require not changes.is_empty() and before.is_divided()
  claim if result is some(after) {
    @makes(changes, old before, after, limit)
  } else {
    @outgrows(changes, old before, limit)
  }

  match self {
    :sequential => {
      run = try sequential.run_within(divider, changes, before, limit)
      Outcome { applied: names(changes, run.steps.map(step => step.change)), form: run.form }
    }
    :simultaneous => {
      choices = simultaneous.choose(changes, before)
      if choices.is_empty() and before.sounds.size <= limit {
        return Outcome { form: before, applied: [] }
      }

      // These are counted before they're divided, which is slow for a very long word.
      sounds = simultaneous.rewrite(before, choices)
      if sounds.size > limit { return none }
      applied = names(changes, choices.map(choice => choice.change))
      Outcome { form: divider.divide(sounds), applied }
    }
  }
}

// Whether these centuries, one after another, take a word from `start` to `end` within the limit.
pub spec fn Mode.reaches(
  self,
  centuries: [List<Change>],
  start: Form,
  end: Form,
  limit: Int,
) -> Bool {
  changes = centuries.last() else return end == start
  any before: Form, after: Outcome {
    @reaches(centuries[..centuries.size - 1], start, before, limit)
      and @makes(changes, before, after, limit)
      and after.form == end
  }
}

// A word that can't be compared, traced or listed, and the century in which it first passed the
// limit in that mode. `dialect` and `word` are positions in the history.
pub data TooLong { dialect: Size, word: Size, century: Int, mode: Mode }

// Whether the word passes the limit in that century and mode, and before then in none of the modes
// that were run.
pub spec fn TooLong.is_first_excess(self, modes: [Mode], dialect: Dialect, limit: Int) -> Bool {
  word = dialect.words.get(@word) else return false
  centuries = dialect.changes_for(@word).chunks_by(change => change.century)

  modes.has(@mode) and any start: Form {
    start.sounds == word.sounds and start.is_divided() and any at, changes in centuries {
      changes.first()?.century == @century and every mode in modes {
        any before: Form {
          mode.reaches(centuries[..at], start, before, limit)
            and (mode != @mode or mode.outgrows(changes, before, limit))
        }
      }
    }
  }
}
