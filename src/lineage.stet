// Follows each word through its history in both modes, and finds where the two separate.
import ./change { Change }
import ./history { Dialect, History }
import ./mode { Mode, Outcome, TooLong }
import ./syllables { Divider, Form }

pub data Stage { century: Int, sequential: Outcome, simultaneous: Outcome }

pub fn Stage.differs(self) -> Bool {
  spec one = @sequential.form.sounds
  spec other = @simultaneous.form.sounds

  // The claims on the report all rest on this: any sound counts, and nothing else does.
  claim result == (one.size != other.size or any at, sound in one { sound != other[at] })

  @sequential.form.sounds != @simultaneous.form.sounds
}

// One word of one dialect, from its arrival on. `dialect` and `word` are positions in the history.
// There's a stage for each century in which a change applied in either mode.
pub data Lineage { dialect: Size, word: Size, start: Form, stages: List<Stage> }

spec fn form_after(start: Form, stages: [Stage], mode: Mode) -> Form {
  stage = stages.last() else return start
  if mode == :sequential { stage.sequential.form } else { stage.simultaneous.form }
}

// Whether each mode made this stage by these changes alone, from its own last form.
spec fn Stage.is_made_by(
  self,
  changes: [Change],
  start: Form,
  earlier: [Stage],
  limit: Int,
) -> Bool {
  in_turn = form_after(start, earlier, :sequential)
  at_once = form_after(start, earlier, :simultaneous)

  Mode.sequential.makes(changes, in_turn, @sequential, limit)
    and Mode.simultaneous.makes(changes, at_once, @simultaneous, limit)
    and @sequential.applied.size + @simultaneous.applied.size > 0
    and every change in changes { change.century == @century }
}

// Whether these changes make no rewrite in either mode, and find the word within the limit.
spec fn do_nothing(changes: [Change], start: Form, earlier: [Stage], limit: Int) -> Bool {
  every mode: Mode {
    form = form_after(start, earlier, mode)
    mode.makes(changes, form, Outcome { form, applied: [] }, limit)
  }
}

// Whether each century in turn made the next stage or did nothing, and there's no other stage.
spec fn are_stages_of(centuries: [List<Change>], start: Form, stages: [Stage], limit: Int) -> Bool {
  changes = centuries.last() else return stages.is_empty()
  past = centuries[..centuries.size - 1]
  if do_nothing(changes, start, stages, limit) and are_stages_of(past, start, stages, limit) {
    return true
  }

  stage = stages.last() else return false
  earlier = stages[..stages.size - 1]
  stage.is_made_by(changes, start, earlier, limit) and are_stages_of(past, start, earlier, limit)
}

// Whether this starts as its word did, and goes through that word's own changes and no others.
spec fn Lineage.follows_word_in(self, dialect: Dialect, limit: Int) -> Bool {
  word = dialect.words.get(@word) else return false
  centuries = dialect.changes_for(@word).chunks_by(change => change.century)

  @start.sounds == word.sounds
    and @start.is_divided()
    and history.are_centuries_of(dialect.changes_for(@word), centuries)
    and are_stages_of(centuries, @start, @stages, limit)
}

fn follow_word(
  divider: Divider,
  dialect_index: Size,
  dialect: Dialect,
  word: Size,
  limit: Int,
) -> Lineage {
  require word < dialect.words.size
  claim if succeeds { result.dialect == dialect_index and result.word == word }
  claim if succeeds { result.follows_word_in(dialect, limit) }
  claim if succeeds and dialect.words[word].borrowed_in is some(arrival) {
    every stage in result.stages { arrival <= stage.century }
  }

  claim if fails TooLong(found) {
    found.dialect == dialect_index and found.is_first_excess(Mode.all, dialect, limit)
  }

  start = divider.divide(dialect.words[word].sounds)
  var stages = List<Stage>(), in_turn = copy start, at_once = copy start
  centuries = dialect.changes_by_century(word)
  for at, changes in centuries {
    invariant are_stages_of(centuries[..at], start, stages, limit)
    invariant in_turn == form_after(start, stages, :sequential) and in_turn.is_divided()
    invariant at_once == form_after(start, stages, :simultaneous) and at_once.is_divided()
    invariant Mode.sequential.reaches(centuries[..at], start, in_turn, limit)
    invariant Mode.simultaneous.reaches(centuries[..at], start, at_once, limit)

    // Sequential mode goes first, so it's the one that's named if both pass the limit.
    century = changes[0].century
    sequential = Mode.sequential.run_century(divider, changes, in_turn, limit)
      else fail TooLong { dialect: dialect_index, word, century, mode: :sequential }
    simultaneous = Mode.simultaneous.run_century(divider, changes, at_once, limit)
      else fail TooLong { dialect: dialect_index, word, century, mode: :simultaneous }
    if sequential.applied.size + simultaneous.applied.size > 0 {
      stages.push(Stage { century, sequential, simultaneous })
    }

    in_turn = take sequential.form
    at_once = take simultaneous.form
  }

  Lineage { dialect: dialect_index, word, start, stages }
}

// Which lineages to follow. A field that's none allows any, and `dialect` is the one that they end
// in.
pub data Selection { gloss: Text? = none, dialect: Text? = none }

fn Selection.has(self, dialect: Dialect, word: Size) -> Bool {
  require word < dialect.words.size
  claim if @gloss is none and @dialect is none { result }

  (@gloss is none or @gloss == dialect.words[word].gloss)
    and (@dialect is none or @dialect == dialect.name)
}

// Fails at the first selected word that gets more than `limit` sounds.
pub fn follow_all(
  history: History,
  limit: Int,
  selection: Selection = Selection {},
) -> List<Lineage> {
  // A history is refused only for a selected word that does get too long.
  claim if fails TooLong(found) {
    history.dialects.get(found.dialect) is some(dialect)
      and found.is_first_excess(Mode.all, dialect, limit)
      and selection.has(dialect, found.word)
  }

  // Otherwise every selected word of every dialect has a lineage, and no other does.
  claim fails or every index, dialect in history.dialects {
    every word in 0..dialect.words.size {
      selection.has(dialect, word)
        == any lineage in result { lineage.dialect == index and lineage.word == word }
    }
  }

  // None has two, and they're in the history's order.
  claim fails or every j in 0..result.size {
    every i in 0..j {
      (result[i].dialect, result[i].word) < (result[j].dialect, result[j].word)
    }
  }

  // Each comes from its own word's list of changes, so the rules on loans and splits hold of it.
  claim fails or every lineage in result {
    history.dialects.get(lineage.dialect) is some(dialect)
      and lineage.follows_word_in(dialect, limit)
  }

  // Nothing happens to a loan in a century before its arrival.
  claim fails or every lineage in result {
    if history.dialects[lineage.dialect].words[lineage.word].borrowed_in is some(arrival) {
      every stage in lineage.stages { arrival <= stage.century }
    }
  }

  divider = history.phonology.divider()
  var lineages = List<Lineage>()
  for index, dialect in history.dialects {
    for word in 0..dialect.words.size {
      invariant every lineage in lineages { (lineage.dialect, lineage.word) < (index, word) }

      if not selection.has(dialect, word) { continue }
      lineages.push(follow_word(divider, index, dialect, word, limit))
    }
  }

  lineages
}

// Returns the century in which the word's two forms first differ, even if they later agree again.
pub fn Lineage.separation(self) -> Int? {
  claim if result is some(century) {
    any stage in @stages { stage.differs() and stage.century == century }
  }

  claim every stage in @stages {
    if stage.differs() { result is some(century) and century <= stage.century }
  }

  @stages.filter(stage => stage.differs()).map(stage => stage.century).min()
}

// `lineage` is a position in the list of lineages.
pub data Divergence { lineage: Size, century: Int }

// Returns the lineages that separate, the earliest first. Ties stay in the history's order.
pub fn divergences(lineages: [Lineage]) -> List<Divergence> {
  // Each one does separate, in the century that's given.
  claim every found in result {
    found.lineage < lineages.size and lineages[found.lineage].separation() == found.century
  }

  // None is left out.
  claim every index, lineage in lineages {
    if lineage.separation() is some(century) { result.has(Divergence { lineage: index, century }) }
  }

  // No word differs in any century before the one that's reported first.
  claim every lineage in lineages {
    every stage in lineage.stages {
      if stage.differs() { result.size > 0 and result[0].century <= stage.century }
    }
  }

  // They're listed by century, and then in the history's order.
  claim every j in 0..result.size {
    every i in 0..j {
      (result[i].century, result[i].lineage) < (result[j].century, result[j].lineage)
    }
  }

  // In a tie, the word that's named is the first that differs in that century.
  claim every index, lineage in lineages {
    every stage in lineage.stages {
      if stage.differs() and result.first() is some(named) and named.century == stage.century {
        named.lineage <= index
      }
    }
  }

  // None is listed twice.
  claim result.all_distinct(found => found.lineage)

  var found = List<Divergence>()
  for index, lineage in lineages {
    invariant every earlier in found { earlier.lineage < index }
    invariant found.strictly_sorted((a, b) => a.lineage < b.lineage)

    if lineage.separation() is some(century) { found.push(Divergence { lineage: index, century }) }
  }

  found.sorted_by(divergence => divergence.century)
}
