// Takes every word to the end of its history in one mode, without running the other.
import ./change { Change }
import ./history { Dialect, History }
import ./lineage { Mode, TooLong }
import ./sequential { Step }
import ./simultaneous { Choice }
import ./syllables { Divider, Form }

// Whether one century's changes turn `before` into `after`, by this mode's rules and within the
// limit.
spec fn turns_into(mode: Mode, changes: [Change], before: Form, after: Form, limit: Int) -> Bool {
  match mode {
    :sequential => any steps: List<Step> {
      sequential.is_run(changes, before, steps, after)
        and sequential.turns_end_within(steps, after, limit)
    }
    :simultaneous => any choices: List<Choice> {
      simultaneous.are_chosen(changes, before, choices)
        and after.sounds == simultaneous.with_rewrites(before.sounds, choices)
        and after.sounds.size <= limit
    }
  }
}

// Whether these centuries, one after another, take a word from `start` to `end` within the limit.
spec fn leads_to(
  mode: Mode,
  centuries: [List<Change>],
  start: [Text],
  end: Form,
  limit: Int,
) -> Bool {
  changes = centuries.last() else return end.sounds == start
  any before: Form {
    before.is_divided()
      and leads_to(mode, centuries[..centuries.size - 1], start, before, limit)
      and turns_into(mode, changes, before, end, limit)
  }
}

// Whether this is what the word's own changes, and no others, make of it.
spec fn is_final_form(mode: Mode, dialect: Dialect, word: Size, form: Form, limit: Int) -> Bool {
  entry = dialect.words.get(word) else return false
  centuries = dialect.changes_for(word).chunks_by(change => change.century)

  form.is_divided()
    and history.are_centuries_of(dialect.changes_for(word), centuries)
    and leads_to(mode, centuries, entry.sounds, form, limit)
}

spec fn outgrows(mode: Mode, changes: [Change], before: Form, limit: Int) -> Bool {
  match mode {
    :sequential => sequential.outgrows(changes, before, limit)
    :simultaneous => simultaneous.outgrows(changes, before, limit)
  }
}

// Whether that's the first century in which the word passes the limit in that mode.
spec fn is_first_excess(found: TooLong, dialect: Dialect, limit: Int) -> Bool {
  entry = dialect.words.get(found.word) else return false
  centuries = dialect.changes_for(found.word).chunks_by(change => change.century)

  any before: Form {
    before.is_divided() and any at, changes in centuries {
      changes.first()?.century == found.century
        and leads_to(found.mode, centuries[..at], entry.sounds, before, limit)
        and outgrows(found.mode, changes, before, limit)
    }
  }
}

// Returns none if the word gets more than `limit` sounds.
fn after_century(
  divider: Divider,
  mode: Mode,
  changes: [Change],
  before: Form,
  limit: Int,
) -> Form? {
  proved require not changes.is_empty()
  claim if result is some(after) {
    after.is_divided() and turns_into(mode, changes, before, after, limit)
  } else {
    outgrows(mode, changes, before, limit)
  }

  match mode {
    :sequential => (try sequential.run_within(divider, changes, before, limit)).form
    :simultaneous => {
      // These are counted before they're divided, which is slow for a very long word.
      sounds = simultaneous.rewrite(before, simultaneous.choose(changes, before))
      if sounds.size > limit { return none }
      divider.divide(sounds)
    }
  }
}

fn final_form(
  divider: Divider,
  mode: Mode,
  dialect_index: Size,
  dialect: Dialect,
  word: Size,
  limit: Int,
) -> Form {
  require word < dialect.words.size
  claim if succeeds { is_final_form(mode, dialect, word, result, limit) }
  claim if fails TooLong(found) {
    found.dialect == dialect_index and found.mode == mode and is_first_excess(found, dialect, limit)
  }

  var form = divider.divide(dialect.words[word].sounds)
  centuries = dialect.changes_by_century(word)
  for at, changes in centuries {
    invariant form.is_divided()
      and leads_to(mode, centuries[..at], dialect.words[word].sounds, form, limit)

    form = after_century(divider, mode, changes, form, limit)
      else fail TooLong { dialect: dialect_index, word, century: changes[0].century, mode }
  }

  form
}

// Returns a list for each dialect, with a form for each of its words. Fails at the first word that
// gets more than `limit` sounds.
pub fn final_forms(history: History, mode: Mode, limit: Int) -> List<List<Form>> {
  // A history is refused only for a word that does get too long in this mode.
  claim if fails TooLong(found) {
    found.mode == mode
      and history.dialects.get(found.dialect) is some(dialect)
      and is_first_excess(found, dialect, limit)
  }

  // Otherwise no word is left out or cut short.
  claim fails or result.size == history.dialects.size
  claim fails or every index, dialect in history.dialects {
    result[index].size == dialect.words.size
      and every word, form in result[index] { is_final_form(mode, dialect, word, form, limit) }
  }

  divider = history.phonology.divider()
  List.filled_by(history.dialects.size, index => {
    dialect = history.dialects[index]
    List.filled_by(
      dialect.words.size,
      word => final_form(divider, mode, index, dialect, word, limit),
    )
  })
}
