// Says which marks would be true of a sequential run, and which it has to have. It shares nothing
// with interaction.stet: for each rewrite, it compares the places where a change could apply just
// before and just after. Where a place has several sites, it leaves open which became which.
import ./change { Change, Site }
import ./interaction { Effect, Mark }
import ./samples
import ./sequential { Step }
import ./syllables { Form }

// Where a site is, in terms that mean the same on both sides of a rewrite. One that's outside the
// rewritten stretch is counted from its own end of the word.
type Place = left(Int) | within | right(Int)

data Chance { site: Site, place: Place }

// `forms` has the word before each step, and then the word after the last.
pub type Replay { changes: List<Change>, steps: List<Step>, forms: List<Form> }

pub fn replay(changes: [Change], start: Form) -> Replay {
  divider = samples.phonology().divider()
  steps = sequential.run(divider, changes, start).steps
  var forms: List<Form> = [start]
  for at, step in steps {
    sounds = forms[at].sounds
    forms.push(
      divider.divide(sounds[..step.site.start] + step.site.replacement + sounds[step.site.end..])
    )
  }

  Replay { changes, steps, forms }
}

// A change's sites from `first` on, in a form where the rewritten stretch ends at `end`.
fn chances(change: Change, form: Form, first: Int, rewrite: Site, end: Int) -> List<Chance> {
  // A deletion joins the gaps at its two ends, and an insertion makes two gaps of one.
  joins_gaps = rewrite.is_insertion() or rewrite.replacement.is_empty()

  change.sites(form).filter(site => site.start >= first).map(site => {
    margin = if joins_gaps and site.is_insertion() { 1 } else { 0 }
    place: Place = if site.end + margin <= rewrite.start {
      :left(site.start)
    } else if site.start - margin >= end {
      :right(form.sounds.size - site.start)
    } else {
      :within
    }

    Chance { site, place }
  })
}

// The sites that a change had still to come to before a step, apart from that step's own.
fn Replay.chances_before(self, at: Size, change: Size) -> List<Chance> {
  step = @steps[at]
  first = if step.change == change { step.site.start + 1 } else { 0 }
  chances(@changes[change], @forms[at], first, step.site, step.site.end)
}

fn Replay.chances_after(self, at: Size, change: Size) -> List<Chance> {
  step = @steps[at]
  end = step.site.start + step.site.replacement.size
  first = if step.change != change { 0 } else if step.site.is_insertion() { end + 1 } else { end }
  chances(@changes[change], @forms[at + 1], first, step.site, end)
}

// Whether the change goes on to apply at the place of this site, which it has before step `at`.
fn Replay.is_used(self, at: Size, change: Size, site: Site) -> Bool {
  step = @steps.get(at) else return false
  if step.change > change { return false }
  if step.change == change and step.site == site { return true }

  waiting = @chances_before(at, change)
  own = waiting.first_where(chance => chance.site == site) else return false
  @chances_after(at, change)
    .any(next => next.place == own.place and @is_used(at + 1, change, next.site))
}

fn count_at(all: [Chance], place: Place) -> Int { all.count(chance => chance.place == place) }

fn Replay.had_effect(self, at: Size, effect: Effect, change: Size) -> Bool {
  before = @chances_before(at, change)
  after = @chances_after(at, change)
  match effect {
    :blocked => before.any(lost => count_at(after, lost.place) < count_at(before, lost.place))
    :enabled => after.any(
      made => count_at(after, made.place) > count_at(before, made.place)
        and @is_used(at + 1, change, made.site)
    )
    :overlapped => before.any(wanted => wanted.site.overlaps(@steps[at].site))
      and after.any(kept => kept.place == :within and @is_used(at + 1, change, kept.site))
  }
}

// Like is_used, but it has to hold whichever site became which.
fn Replay.is_surely_used(self, at: Size, change: Size, site: Site) -> Bool {
  step = @steps.get(at) else return false
  if step.change > change { return false }
  if step.change == change and step.site == site { return true }

  waiting = @chances_before(at, change)
  own = waiting.first_where(chance => chance.site == site) else return false
  heirs = @chances_after(at, change).filter(next => next.place == own.place)
  heirs.size >= count_at(waiting, own.place)
    and heirs.all(next => @is_surely_used(at + 1, change, next.site))
}

// How many of the sites that step `at` leaves in one place are sure to be used.
fn Replay.count_used(self, at: Size, change: Size, place: Place) -> Int {
  @chances_after(at, change)
    .count(next => next.place == place and @is_surely_used(at + 1, change, next.site))
}

fn Replay.surely_had_effect(self, at: Size, effect: Effect, change: Size) -> Bool {
  before = @chances_before(at, change)
  after = @chances_after(at, change)
  match effect {
    :blocked => @had_effect(at, :blocked, change)
    :enabled => after.any(made => {
      had = count_at(before, made.place)
      count_at(after, made.place) > had and @count_used(at, change, made.place) > had
    })
    :overlapped => {
      // It kept too many sites there for each to have been untouched, or else unused.
      (had, has) = (count_at(before, :within), count_at(after, :within))
      untouched = had - before.count(wanted => wanted.site.overlaps(@steps[at].site))
      min(had, has) > untouched + (has - @count_used(at, change, :within))
    }
  }
}

fn Replay.mark(self, at: Size, effect: Effect, change: Size) -> Mark {
  cause = @steps[at].change
  phonology = samples.phonology()
  Mark {
    cause: @changes[cause].name,
    effect,
    affected: if change == cause { none } else { @changes[change].name },
    before: phonology.spell(@forms[at]),
    after: phonology.spell(@forms[at + 1]),
  }
}

// Returns them in the order of the run.
fn Replay.marks_where(self, holds: fn(Size, Effect, Size) -> Bool) -> List<Mark> {
  var marks = List<Mark>()
  for at, step in @steps {
    for change in step.change..@changes.size {
      for effect in Effect.all {
        if holds(at, effect, change) { marks.push(@mark(at, effect, change)) }
      }
    }
  }

  marks
}

pub fn Replay.true_marks(self) -> List<Mark> {
  @marks_where((at, effect, change) => @had_effect(at, effect, change))
}

// These are true whichever site became which.
pub fn Replay.owed_marks(self) -> List<Mark> {
  @marks_where((at, effect, change) => @surely_had_effect(at, effect, change))
}

// Whether this site, which the change has before step `at`, has some past that's marked in full.
fn Replay.has_marked_past(self, at: Size, change: Size, site: Site, marks: [Mark]) -> Bool {
  previous = Size.of(at - 1) else return true
  after = @chances_after(previous, change)
  own = after.first_where(chance => chance.site == site) else panic("the change has that site")
  sources = @chances_before(previous, change).filter(source => source.place == own.place)
  may_be_new = count_at(after, own.place) > sources.size
  if may_be_new and marks.has(@mark(previous, :enabled, change)) { return true }

  sources.any(source => {
    is_touched = source.site.overlaps(@steps[previous].site)
    (not is_touched or marks.has(@mark(previous, :overlapped, change)))
      and @has_marked_past(previous, change, source.site, marks)
  })
}

// If a rewrite's site has several possible pasts, no one mark is owed, but one past's marks are.
pub fn Replay.explains_every_step(self, marks: [Mark]) -> Bool {
  for at, step in @steps {
    if not @has_marked_past(at, step.change, step.site, marks) { return false }
  }

  true
}
