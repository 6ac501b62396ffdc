// Says which marks would be true of a sequential run. It shares nothing with interaction.stet: for
// each rewrite, it compares the places where a change could apply just before and just after.
import ./change { Change, Site }
import ./interaction { Effect, Mark }
import ./samples
import ./sequential { Step }
import ./syllables { Form }

// Where a site is, in terms that mean the same on both sides of a rewrite. One that's outside the
// rewritten stretch is counted from its own end of the word.
type Place = left(Int) | within | right(Int)

data Chance { site: Site, place: Place }

// `forms` has the word before each step, and then the word after the last.
type Replay { changes: List<Change>, steps: List<Step>, forms: List<Form> }

fn replay(changes: [Change], start: Form) -> Replay {
  divider = samples.phonology().divider()
  steps = sequential.run(divider, changes, start).steps
  var forms: List<Form> = [start]
  for at, step in steps {
    sounds = forms[at].sounds
    forms.push(
      divider.divide(sounds[..step.site.start] + step.site.replacement + sounds[step.site.end..])
    )
  }

  Replay { changes, steps, forms }
}

// A change's sites from `first` on, in a form where the rewritten stretch ends at `end`.
fn chances(change: Change, form: Form, first: Int, rewrite: Site, end: Int) -> List<Chance> {
  // A deletion joins the gaps at its two ends, and an insertion makes two gaps of one.
  joins_gaps = rewrite.is_insertion() or rewrite.replacement.is_empty()

  change.sites(form).filter(site => site.start >= first).map(site => {
    margin = if joins_gaps and site.is_insertion() { 1 } else { 0 }
    place: Place = if site.end + margin <= rewrite.start {
      :left(site.start)
    } else if site.start - margin >= end {
      :right(form.sounds.size - site.start)
    } else {
      :within
    }

    Chance { site, place }
  })
}

// The sites that a change had still to come to before a step, apart from that step's own.
fn Replay.chances_before(self, at: Size, change: Size) -> List<Chance> {
  step = @steps[at]
  first = if step.change == change { step.site.start + 1 } else { 0 }
  chances(@changes[change], @forms[at], first, step.site, step.site.end)
}

fn Replay.chances_after(self, at: Size, change: Size) -> List<Chance> {
  step = @steps[at]
  end = step.site.start + step.site.replacement.size
  first = if step.change != change { 0 } else if step.site.is_insertion() { end + 1 } else { end }
  chances(@changes[change], @forms[at + 1], first, step.site, end)
}

// Whether the change goes on to apply at the place of this site, which it has before step `at`.
fn Replay.is_used(self, at: Size, change: Size, site: Site) -> Bool {
  step = @steps.get(at) else return false
  if step.change > change { return false }
  if step.change == change and step.site == site { return true }

  waiting = @chances_before(at, change)
  own = waiting.first_where(chance => chance.site == site) else return false
  @chances_after(at, change)
    .any(next => next.place == own.place and @is_used(at + 1, change, next.site))
}

fn count_at(all: [Chance], place: Place) -> Int { all.count(chance => chance.place == place) }

fn Replay.had_effect(self, at: Size, effect: Effect, change: Size) -> Bool {
  before = @chances_before(at, change)
  after = @chances_after(at, change)
  match effect {
    :blocked => before.any(lost => count_at(after, lost.place) < count_at(before, lost.place))
    :enabled => after.any(
      made => count_at(after, made.place) > count_at(before, made.place)
        and @is_used(at + 1, change, made.site)
    )
    :overlapped => before.any(wanted => wanted.site.overlaps(@steps[at].site))
      and after.any(kept => kept.place == :within and @is_used(at + 1, change, kept.site))
  }
}

// Returns them in the order of the run.
pub fn true_marks(changes: [Change], start: Form) -> List<Mark> {
  run = replay(changes, start)
  phonology = samples.phonology()
  var marks = List<Mark>()
  for at, step in run.steps {
    for change in step.change..changes.size {
      for effect in Effect.all {
        if not run.had_effect(at, effect, change) { continue }
        marks.push(Mark {
          cause: changes[step.change].name,
          effect,
          affected: if change == step.change { none } else { changes[change].name },
          before: phonology.spell(run.forms[at]),
          after: phonology.spell(run.forms[at + 1]),
        })
      }
    }
  }

  marks
}
