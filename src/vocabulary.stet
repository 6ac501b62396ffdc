// Takes every word to the end of its history in one mode, without running the other.
import ./history { Dialect, History }
import ./mode { Mode, TooLong }
import ./syllables { Divider, Form }

// Whether this is what the word's own changes, and no others, make of it.
spec fn is_final_form(mode: Mode, dialect: Dialect, word: Size, form: Form, limit: Int) -> Bool {
  entry = dialect.words.get(word) else return false
  centuries = dialect.changes_for(word).chunks_by(change => change.century)

  form.is_divided()
    and history.are_centuries_of(dialect.changes_for(word), centuries)
    and any start: Form {
      start.sounds == entry.sounds
        and start.is_divided()
        and mode.reaches(centuries, start, form, limit)
    }
}

fn final_form(
  divider: Divider,
  mode: Mode,
  dialect_index: Size,
  dialect: Dialect,
  word: Size,
  limit: Int,
) -> Form {
  require word < dialect.words.size
  claim if succeeds { is_final_form(mode, dialect, word, result, limit) }
  claim if fails TooLong(found) {
    found.dialect == dialect_index and found.is_first_excess([mode], dialect, limit)
  }

  var form = divider.divide(dialect.words[word].sounds)
  spec start = form
  centuries = dialect.changes_by_century(word)
  for at, changes in centuries {
    invariant form.is_divided() and mode.reaches(centuries[..at], start, form, limit)

    outcome = mode.run_century(divider, changes, form, limit)
      else fail TooLong { dialect: dialect_index, word, century: changes[0].century, mode }
    form = take outcome.form
  }

  form
}

// Returns a list for each dialect, with a form for each of its words. Fails at the first word that
// gets more than `limit` sounds.
pub fn final_forms(history: History, mode: Mode, limit: Int) -> List<List<Form>> {
  // A history is refused only for a word that does get too long in this mode.
  claim if fails TooLong(found) {
    history.dialects.get(found.dialect) is some(dialect)
      and found.is_first_excess([mode], dialect, limit)
  }

  // Otherwise no word is left out or cut short.
  claim fails or result.size == history.dialects.size
  claim fails or every index, dialect in history.dialects {
    result[index].size == dialect.words.size
      and every word, form in result[index] { is_final_form(mode, dialect, word, form, limit) }
  }

  divider = history.phonology.divider()
  List.filled_by(history.dialects.size, index => {
    dialect = history.dialects[index]
    List.filled_by(
      dialect.words.size,
      word => final_form(divider, mode, index, dialect, word, limit),
    )
  })
}
