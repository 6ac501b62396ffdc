// Takes every word to the end of its history in one mode, without running the other.
import ./change { Change }
import ./history { Dialect, History }
import ./lineage { Mode }
import ./sequential { Step }
import ./simultaneous { Choice }
import ./syllables { Divider, Form }

// Whether one century's changes turn `before` into `after`, by this mode's rules.
spec fn turns_into(mode: Mode, changes: [Change], before: Form, after: Form) -> Bool {
  match mode {
    :sequential => any steps: List<Step> { sequential.is_run(changes, before, steps, after) }
    :simultaneous => any choices: List<Choice> {
      simultaneous.are_chosen(changes, before, choices)
        and after.sounds == simultaneous.with_rewrites(before.sounds, choices)
    }
  }
}

// Whether these centuries, one after another, take a word from `start` to `end`.
spec fn leads_to(mode: Mode, centuries: [List<Change>], start: [Text], end: Form) -> Bool {
  changes = centuries.last() else return end.sounds == start
  any before: Form {
    before.is_divided()
      and leads_to(mode, centuries[..centuries.size - 1], start, before)
      and turns_into(mode, changes, before, end)
  }
}

// Whether this is what the word's own changes, and no others, make of it.
spec fn is_final_form(mode: Mode, dialect: Dialect, word: Size, form: Form) -> Bool {
  entry = dialect.words.get(word) else return false
  centuries = dialect.changes_for(word).chunks_by(change => change.century)

  form.is_divided()
    and history.are_centuries_of(dialect.changes_for(word), centuries)
    and leads_to(mode, centuries, entry.sounds, form)
}

fn after_century(divider: Divider, mode: Mode, changes: [Change], before: Form) -> Form {
  claim result.is_divided() and turns_into(mode, changes, before, result)

  match mode {
    :sequential => sequential.run(divider, changes, before).form
    :simultaneous => {
      divider.divide(simultaneous.rewrite(before, simultaneous.choose(changes, before)))
    }
  }
}

fn final_form(divider: Divider, mode: Mode, dialect: Dialect, word: Size) -> Form {
  require word < dialect.words.size
  claim is_final_form(mode, dialect, word, result)

  var form = divider.divide(dialect.words[word].sounds)
  centuries = dialect.changes_by_century(word)
  for at, changes in centuries {
    invariant form.is_divided()
      and leads_to(mode, centuries[..at], dialect.words[word].sounds, form)

    form = after_century(divider, mode, changes, form)
  }

  form
}

// Returns a list for each dialect, with a form for each of its words.
pub fn final_forms(history: History, mode: Mode) -> List<List<Form>> {
  claim result.size == history.dialects.size
  claim every index, dialect in history.dialects {
    result[index].size == dialect.words.size
      and every word, form in result[index] { is_final_form(mode, dialect, word, form) }
  }

  divider = history.phonology.divider()
  history.dialects.map(
    dialect => List.filled_by(dialect.words.size, word => final_form(divider, mode, dialect, word))
  )
}
