// Follows each word through its history in both modes, and finds where the two separate.
import ./change { Change }
import ./history { Dialect, History }
import ./sequential { Step }
import ./simultaneous { Choice }
import ./syllables { Divider, Form }

pub type Mode = sequential | simultaneous

// A word that can't be compared, and the century in which it first passed the limit in that mode.
// `dialect` and `word` are positions in the history.
pub data TooLong { dialect: Size, word: Size, century: Int, mode: Mode }

// What one mode made of a word in one century, and the names of the changes that applied.
pub data Outcome { form: Form, applied: List<Text> }

pub data Stage {
  century: Int,
  sequential: Outcome,
  simultaneous: Outcome,
  steps: ProofOnly<List<Step>>,      // The rewrites that sequential mode made.
  choices: ProofOnly<List<Choice>>,  // Those that simultaneous mode made.
}

pub fn Stage.differs(self) -> Bool {
  spec one = @sequential.form.sounds
  spec other = @simultaneous.form.sounds

  // The claims on the report all rest on this: any sound counts, and nothing else does.
  claim result == (one.size != other.size or any at, sound in one { sound != other[at] })

  @sequential.form.sounds != @simultaneous.form.sounds
}

// One word of one dialect, from its arrival on. `dialect` and `word` are positions in the history.
// There's a stage for each century in which a change applied in either mode.
pub data Lineage { dialect: Size, word: Size, start: Form, stages: List<Stage> }

spec fn form_after(start: Form, stages: [Stage], mode: Mode) -> Form {
  stage = stages.last() else return start
  if mode == :sequential { stage.sequential.form } else { stage.simultaneous.form }
}

// Whether each mode made this stage by these changes alone, from its own last form.
spec fn Stage.is_made_by(self, changes: [Change], start: Form, earlier: [Stage]) -> Bool {
  at_once = form_after(start, earlier, :simultaneous)

  sequential.is_run(changes, form_after(start, earlier, :sequential), @steps, @sequential.form)
    and simultaneous.are_chosen(changes, at_once, @choices)
    and @simultaneous.form.sounds == simultaneous.with_rewrites(at_once.sounds, @choices)
    and @sequential.form.is_divided()
    and @simultaneous.form.is_divided()
    and @steps.size + @choices.size > 0
    and every change in changes { change.century == @century }
}

// Whether these changes make no rewrite in either mode.
spec fn do_nothing(changes: [Change], start: Form, earlier: [Stage]) -> Bool {
  in_turn = form_after(start, earlier, :sequential)

  sequential.is_run(changes, in_turn, [], in_turn)
    and simultaneous.are_chosen(changes, form_after(start, earlier, :simultaneous), [])
}

// Whether the latest century left the word within the limit, after each turn and in both modes.
spec fn ends_within(start: Form, stages: [Stage], limit: Int) -> Bool {
  stage = stages.last() else return start.sounds.size <= limit
  sequential.turns_end_within(stage.steps, stage.sequential.form, limit)
    and stage.simultaneous.form.sounds.size <= limit
}

// Whether each century in turn made the next stage or did nothing, and left the word within the
// limit, and there's no other stage.
spec fn are_stages_of(centuries: [List<Change>], start: Form, stages: [Stage], limit: Int) -> Bool {
  changes = centuries.last() else return stages.is_empty()
  if not ends_within(start, stages, limit) { return false }

  past = centuries[..centuries.size - 1]
  if do_nothing(changes, start, stages) and are_stages_of(past, start, stages, limit) {
    return true
  }

  stage = stages.last() else return false
  earlier = stages[..stages.size - 1]
  stage.is_made_by(changes, start, earlier) and are_stages_of(past, start, earlier, limit)
}

// Whether this starts as its word did, and goes through that word's own changes and no others.
spec fn Lineage.follows_word_in(self, dialect: Dialect, limit: Int) -> Bool {
  word = dialect.words.get(@word) else return false
  centuries = dialect.changes_for(@word).chunks_by(change => change.century)

  @start.sounds == word.sounds
    and @start.is_divided()
    and history.are_centuries_of(dialect.changes_for(@word), centuries)
    and are_stages_of(centuries, @start, @stages, limit)
}

// Whether these are its century's changes, and they take this lineage past the limit in its mode.
spec fn TooLong.comes_next(self, past: Lineage, changes: [Change], limit: Int) -> Bool {
  form = form_after(past.start, past.stages, @mode)

  @dialect == past.dialect
    and @word == past.word
    and changes.first()?.century == @century
    and match @mode {
      :sequential => sequential.outgrows(changes, form, limit)
      :simultaneous => simultaneous.outgrows(changes, form, limit)
    }
}

// Whether the word passes the limit in that century and mode, and in neither mode before then.
spec fn TooLong.is_true_in(self, dialect: Dialect, limit: Int) -> Bool {
  word = dialect.words.get(@word) else return false
  centuries = dialect.changes_for(@word).chunks_by(change => change.century)

  any past: Lineage {
    past.start.sounds == word.sounds and any at, changes in centuries {
      are_stages_of(centuries[..at], past.start, past.stages, limit)
        and @comes_next(past, changes, limit)
    }
  }
}

pub fn Lineage.latest(self, mode: Mode) -> read Form {
  claim result == form_after(@start, @stages, mode)

  stage = @stages.last() else return @start
  match mode {
    :sequential => stage.sequential.form
    :simultaneous => stage.simultaneous.form
  }
}

fn names(changes: [Change], take applied: List<Size>) -> List<Text> {
  applied.dedup()
  applied.map(index => changes[index].name)
}

// Applies one century's changes. Each mode goes on from its own form.
fn Lineage.next_stage(self, divider: Divider, changes: [Change], limit: Int) -> Stage? {
  proved require every change in changes { change.century == changes[0].century }
  proved require form_after(@start, @stages, :sequential).is_divided()
  claim if succeeds {
    if result is some(stage) {
      stage.is_made_by(changes, @start, @stages) and ends_within(@start, [stage], limit)
    } else {
      do_nothing(changes, @start, @stages)
        and form_after(@start, @stages, :sequential).sounds.size <= limit
    }
  }

  claim if fails TooLong(found) { found.comes_next(self, changes, limit) }

  century = changes[0].century
  run = sequential.run_within(divider, changes, @latest(:sequential), limit)
    else fail TooLong { dialect: @dialect, word: @word, century, mode: :sequential }

  at_once = @latest(:simultaneous)
  choices = simultaneous.choose(changes, at_once)
  if run.steps.is_empty() and choices.is_empty() { return none }

  // These are counted before they're divided, which is slow for a very long word.
  sounds = simultaneous.rewrite(at_once, choices)
  if sounds.size > limit {
    fail TooLong { dialect: @dialect, word: @word, century, mode: :simultaneous }
  }

  Stage {
    century,
    steps: proof_only(run.steps),
    choices: proof_only(choices),
    sequential: Outcome {
      form: run.form,
      applied: names(changes, run.steps.map(step => step.change)),
    },
    simultaneous: Outcome {
      form: divider.divide(sounds),
      applied: names(changes, choices.map(choice => choice.change)),
    },
  }
}

fn trace_word(
  divider: Divider,
  dialect_index: Size,
  dialect: Dialect,
  word: Size,
  limit: Int,
) -> Lineage {
  require word < dialect.words.size
  claim if succeeds { result.dialect == dialect_index and result.word == word }
  claim if succeeds { result.follows_word_in(dialect, limit) }
  claim if succeeds and dialect.words[word].borrowed_in is some(arrival) {
    every stage in result.stages { arrival <= stage.century }
  }

  claim if fails TooLong(found) {
    found.dialect == dialect_index and found.is_true_in(dialect, limit)
  }

  start = divider.divide(dialect.words[word].sounds)
  var lineage = Lineage { dialect: dialect_index, word, start, stages: [] }
  centuries = dialect.changes_by_century(word)
  for at, changes in centuries {
    invariant form_after(lineage.start, lineage.stages, :sequential).is_divided()
    invariant are_stages_of(centuries[..at], lineage.start, lineage.stages, limit)

    if lineage.next_stage(divider, changes, limit) is some(stage) { lineage.stages.push(stage) }
  }

  lineage
}

// Which lineages to follow. A field that's none allows any, and `dialect` is the one that they end
// in.
pub data Selection { gloss: Text? = none, dialect: Text? = none }

fn Selection.has(self, dialect: Dialect, word: Size) -> Bool {
  require word < dialect.words.size
  claim if @gloss is none and @dialect is none { result }

  (@gloss is none or @gloss == dialect.words[word].gloss)
    and (@dialect is none or @dialect == dialect.name)
}

// Fails at the first selected word that gets more than `limit` sounds.
pub fn trace_all(
  history: History,
  limit: Int,
  selection: Selection = Selection {},
) -> List<Lineage> {
  // A history is refused only for a selected word that does get too long.
  claim if fails TooLong(found) {
    history.dialects.get(found.dialect) is some(dialect)
      and found.is_true_in(dialect, limit)
      and selection.has(dialect, found.word)
  }

  // Otherwise every selected word of every dialect has a lineage, and no other does.
  claim fails or every index, dialect in history.dialects {
    every word in 0..dialect.words.size {
      selection.has(dialect, word)
        == any lineage in result { lineage.dialect == index and lineage.word == word }
    }
  }

  // None has two, and they're in the history's order.
  claim fails or every j in 0..result.size {
    every i in 0..j {
      (result[i].dialect, result[i].word) < (result[j].dialect, result[j].word)
    }
  }

  // Each comes from its own word's list of changes, so the rules on loans and splits hold of it.
  claim fails or every lineage in result {
    history.dialects.get(lineage.dialect) is some(dialect)
      and lineage.follows_word_in(dialect, limit)
  }

  // Nothing happens to a loan in a century before its arrival.
  claim fails or every lineage in result {
    if history.dialects[lineage.dialect].words[lineage.word].borrowed_in is some(arrival) {
      every stage in lineage.stages { arrival <= stage.century }
    }
  }

  divider = history.phonology.divider()
  var lineages = List<Lineage>()
  for index, dialect in history.dialects {
    for word in 0..dialect.words.size {
      invariant every lineage in lineages { (lineage.dialect, lineage.word) < (index, word) }

      if not selection.has(dialect, word) { continue }
      lineages.push(trace_word(divider, index, dialect, word, limit))
    }
  }

  lineages
}

// Returns the century in which the word's two forms first differ, even if they later agree again.
pub fn Lineage.separation(self) -> Int? {
  claim if result is some(century) {
    any stage in @stages { stage.differs() and stage.century == century }
  }

  claim every stage in @stages {
    if stage.differs() { result is some(century) and century <= stage.century }
  }

  @stages.filter(stage => stage.differs()).map(stage => stage.century).min()
}

// `lineage` is a position in the list of lineages.
pub data Divergence { lineage: Size, century: Int }

// Returns the lineages that separate, the earliest first. Ties stay in the history's order.
pub fn divergences(lineages: [Lineage]) -> List<Divergence> {
  // Each one does separate, in the century that's given.
  claim every found in result {
    found.lineage < lineages.size and lineages[found.lineage].separation() == found.century
  }

  // None is left out.
  claim every index, lineage in lineages {
    if lineage.separation() is some(century) { result.has(Divergence { lineage: index, century }) }
  }

  // No word differs in any century before the one that's reported first.
  claim every lineage in lineages {
    every stage in lineage.stages {
      if stage.differs() { result.size > 0 and result[0].century <= stage.century }
    }
  }

  // They're listed by century, and then in the history's order.
  claim every j in 0..result.size {
    every i in 0..j {
      (result[i].century, result[i].lineage) < (result[j].century, result[j].lineage)
    }
  }

  // In a tie, the word that's named is the first that differs in that century.
  claim every index, lineage in lineages {
    every stage in lineage.stages {
      if stage.differs() and result.first() is some(named) and named.century == stage.century {
        named.lineage <= index
      }
    }
  }

  // None is listed twice.
  claim result.all_distinct(found => found.lineage)

  var found = List<Divergence>()
  for index, lineage in lineages {
    invariant every earlier in found { earlier.lineage < index }
    invariant found.strictly_sorted((a, b) => a.lineage < b.lineage)

    if lineage.separation() is some(century) { found.push(Divergence { lineage: index, century }) }
  }

  found.sorted_by(divergence => divergence.century)
}
