// Follows each word through its history in both modes, and finds where the two separate.
import ./change { Change }
import ./history { History }
import ./sequential
import ./simultaneous
import ./syllables { Divider, Form }

pub type Mode = sequential | simultaneous

// What one mode made of a word in one century, and the names of the changes that applied.
pub data Outcome { form: Form, applied: List<Text> }

pub data Stage { century: Int, sequential: Outcome, simultaneous: Outcome }

pub fn Stage.differs(self) -> Bool { @sequential.form.sounds != @simultaneous.form.sounds }

// One word of one dialect, from its arrival on. `dialect` and `word` are positions in the history.
// There's a stage for each century in which a change applied in either mode.
pub data Lineage { dialect: Size, word: Size, start: Form, stages: List<Stage> }

pub fn Lineage.latest(self, mode: Mode) -> read Form {
  stage = @stages.last() else return @start
  match mode {
    :sequential => stage.sequential.form
    :simultaneous => stage.simultaneous.form
  }
}

fn names(changes: [Change], take applied: List<Size>) -> List<Text> {
  applied.dedup()
  applied.map(index => changes[index].name)
}

// Applies one century's changes. Each mode goes on from its own form.
fn Lineage.next_stage(self, divider: Divider, changes: [Change]) -> Stage? {
  at_once = @latest(:simultaneous)
  run = sequential.run(divider, changes, @latest(:sequential))
  choices = simultaneous.choose(changes, at_once)
  if run.steps.is_empty() and choices.is_empty() { return none }

  Stage {
    century: changes[0].century,
    sequential: Outcome {
      form: run.form,
      applied: names(changes, run.steps.map(step => step.change)),
    },
    simultaneous: Outcome {
      form: divider.divide(simultaneous.rewrite(at_once, choices)),
      applied: names(changes, choices.map(choice => choice.change)),
    },
  }
}

// Returns a lineage for every word of every dialect, in the history's order.
pub fn trace_all(history: History) -> List<Lineage> {
  divider = history.phonology.divider()
  var lineages = List<Lineage>()
  for dialect_index, dialect in history.dialects {
    for word_index, word in dialect.words {
      start = divider.divide(word.sounds)
      var lineage = Lineage { dialect: dialect_index, word: word_index, start, stages: [] }
      for changes in dialect.changes_by_century(word_index) {
        if lineage.next_stage(divider, changes) is some(stage) { lineage.stages.push(stage) }
      }

      lineages.push(lineage)
    }
  }

  lineages
}

// Returns the century in which the word's two forms first differ, even if they later agree again.
pub fn Lineage.separation(self) -> Int? {
  claim if result is some(century) {
    any stage in @stages { stage.differs() and stage.century == century }
  }

  claim every stage in @stages {
    if stage.differs() { result is some(century) and century <= stage.century }
  }

  @stages.filter(stage => stage.differs()).map(stage => stage.century).min()
}

// `lineage` is a position in the list of lineages.
pub data Divergence { lineage: Size, century: Int }

// Returns the lineages that separate, the earliest first. Ties stay in the history's order.
pub fn divergences(lineages: [Lineage]) -> List<Divergence> {
  // Each one does separate, in the century that's given.
  claim every found in result {
    found.lineage < lineages.size and lineages[found.lineage].separation() == found.century
  }

  // None is left out.
  claim every index, lineage in lineages {
    if lineage.separation() is some(century) { result.has(Divergence { lineage: index, century }) }
  }

  // No word differs in any century before the one that's reported first.
  claim every lineage in lineages {
    every stage in lineage.stages {
      if stage.differs() { result.size > 0 and result[0].century <= stage.century }
    }
  }

  // They're listed by century, and then in the history's order.
  claim every j in 0..result.size {
    every i in 0..j {
      (result[i].century, result[i].lineage) < (result[j].century, result[j].lineage)
    }
  }

  // In a tie, the word that's named is the first that differs in that century.
  claim every index, lineage in lineages {
    every stage in lineage.stages {
      if stage.differs() and result.first() is some(named) and named.century == stage.century {
        named.lineage <= index
      }
    }
  }

  // None is listed twice.
  claim result.all_distinct(found => found.lineage)

  var found = List<Divergence>()
  for index, lineage in lineages {
    invariant every earlier in found { earlier.lineage < index }
    invariant found.strictly_sorted((a, b) => a.lineage < b.lineage)

    if lineage.separation() is some(century) { found.push(Divergence { lineage: index, century }) }
  }

  found.sorted_by(divergence => divergence.century)
}
