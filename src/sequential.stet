// Applies changes as the old module does: one after another, each from left to right, so that every
// rewrite sees all the earlier ones.
import ./change { Change, Site }
import ./syllables { Divider, Form }

// One rewrite. `change` is a position in the list that was applied, and `seen` is the word as that
// change found it.
pub data Step { change: Size, site: Site, seen: ProofOnly<Form> }

pub fn Step.apply(self, edit form: Form) { form.replace(@site.start, @site.end, @site.replacement) }

pub data Run { steps: List<Step>, form: Form }

// Where a change's scan goes on. It passes what it has just written, and after an insertion it
// passes the next sound too, or it could fill the same gap forever.
pub fn resume_at(site: Site) -> Size {
  site.start + site.replacement.size + if site.is_insertion() { 1 } else { 0 }
}

// How far a run has got: whose turn it is, and where in the word that change is looking.
spec data Position { change: Int, at: Int }

spec fn Position.is_before(self, other: Position) -> Bool {
  @change < other.change or (@change == other.change and @at < other.at)
}

// The position after the last rewrite, which is past one more sound if that replaced none.
spec fn position_after(steps: [Step]) -> Position {
  last = steps.last() else return Position { change: 0, at: 0 }
  written_to = last.site.start + last.site.replacement.size
  Position {
    change: last.change,
    at: if last.site.start == last.site.end { written_to + 1 } else { written_to },
  }
}

// Whether a change was really tried here, with any syllables that it needs, and doesn't apply.
spec fn passes(change: Change, form: Form, at: Int) -> Bool {
  (form.is_divided() or not change.has_syllable_edge()) and not change.applies_at(form, at)
}

spec fn finds_nothing(changes: [Change], form: Form, from: Position, to: Position) -> Bool {
  not to.is_before(from) and every index, change in changes {
    every at in 0..form.sounds.size + 1 {
      here = Position { change: index, at }
      here.is_before(from) or not here.is_before(to) or passes(change, form, at)
    }
  }
}

// Whether these steps turn `start` into `sounds`, and each is the next rewrite that the scan meets.
spec fn leads_to(changes: [Change], start: [Text], steps: [Step], sounds: [Text]) -> Bool {
  last = steps.last() else return sounds == start
  earlier = steps[..steps.size - 1]
  reached = Position { change: last.change, at: last.site.start }

  leads_to(changes, start, earlier, last.seen.sounds)
    and finds_nothing(changes, last.seen, position_after(earlier), reached)
    and last.change < changes.size
    and (last.seen.is_divided() or not changes[last.change].has_syllable_edge())
    and changes[last.change].has_site(last.seen, last.site)
    and sounds
      == last.seen.sounds[..last.site.start]
        + last.site.replacement
        + last.seen.sounds[last.site.end..]
}

// The whole rule for a run: every change has had its turn, and no rewrite was added or skipped.
pub spec fn is_run(changes: [Change], start: Form, steps: [Step], end: Form) -> Bool {
  leads_to(changes, start.sounds, steps, end.sounds)
    and finds_nothing(changes, end, position_after(steps), Position { change: changes.size, at: 0 })
}

// A change that passed over an undivided word needs no syllables, so it would pass again.
proof fn dividing_finds_nothing(
  changes: [Change],
  before: Form,
  after: Form,
  from: Position,
  to: Position,
) {
  require finds_nothing(changes, before, from, to)
  require before == after or (before.sounds == after.sounds and not before.is_divided())
  claim finds_nothing(changes, after, from, to)
}

// Whether the word was within the limit whenever a later change's turn had come, and at the end.
pub spec fn turns_end_within(steps: [Step], end: Form, limit: Int) -> Bool {
  end.sounds.size <= limit and turns_begin_within(steps, limit)
}

spec fn turns_begin_within(steps: [Step], limit: Int) -> Bool {
  every at, step in steps {
    previous = if at == 0 { 0 } else { steps[at - 1].change }
    step.change == previous or step.seen.sounds.size <= limit
  }
}

// Whether the word is too long at the end of a turn, or after a rewrite that didn't shorten it. All
// of a change's rewrites alter the length by the same amount, so that turn would end too long too.
pub spec fn outgrows(changes: [Change], start: Form, limit: Int) -> Bool {
  any steps: List<Step>, form: Form {
    leads_to(changes, start.sounds, steps, form.sounds)
      and form.sounds.size > limit
      and (is_no_shorter(steps, form) or has_ended_turn(changes, steps, form))
  }
}

spec fn is_no_shorter(steps: [Step], form: Form) -> Bool {
  steps.last() is some(last) and last.seen.sounds.size <= form.sounds.size
}

spec fn has_ended_turn(changes: [Change], steps: [Step], form: Form) -> Bool {
  any turn in 0..changes.size {
    finds_nothing(changes, form, position_after(steps), Position { change: turn + 1, at: 0 })
  }
}

pub fn run(divider: Divider, changes: [Change], start: Form) -> Run {
  claim is_run(changes, start, result.steps, result.form)
  claim result.form.is_divided()
  claim if start.is_divided() and result.steps.is_empty() { result.form == start }

  run_within(divider, changes, start, Int.max_value()) else panic("no word is that long")
}

// Returns none if the word has more than `limit` sounds at the end of some change's turn.
pub fn run_within(divider: Divider, changes: [Change], take word: Form, limit: Int) -> Run? {
  spec start = old word
  claim if result is some(whole) {
    is_run(changes, start, whole.steps, whole.form)
      and whole.form.is_divided()
      and (changes.is_empty() or turns_end_within(whole.steps, whole.form, limit))
  } else {
    outgrows(changes, start, limit)
  }

  claim if result is some(whole) and start.is_divided() and whole.steps.is_empty() {
    whole.form == start
  }

  var steps = List<Step>(), form = word
  for index, change in changes {
    // No rewrite was added or skipped.
    invariant leads_to(changes, start.sounds, steps, form.sounds)

    // The earlier changes have had their turns.
    invariant finds_nothing(changes, form, position_after(steps), Position { change: index, at: 0 })

    needs_syllables = change.needs_syllables()
    shortens = change.outputs.size < change.target.size
    var at: Size = 0
    spec most_steps = steps.size + form.sounds.size + 1
    while at <= form.sounds.size {
      invariant if start.is_divided() and steps.is_empty() { form == start }

      // No rewrite was added or skipped in this turn either. The proof is slow without this.
      invariant leads_to(changes, start.sounds, steps, form.sounds)
      invariant finds_nothing(changes, form, position_after(steps), Position { change: index, at })

      // No change can feed itself forever: it rewrites at most once for each gap that it found.
      invariant steps.size + (form.sounds.size + 1 - at) <= most_steps

      spec undivided = form
      if needs_syllables { form.ensure_divided(divider) }
      proof dividing_finds_nothing(changes, undivided, form, position_after(steps), Position {
        change: index,
        at,
      })

      site = change.site_at(form, at) else {
        at += 1
        continue
      }

      at = resume_at(site)
      step = Step { change: index, site, seen: proof_only(form) }
      step.apply(edit form)
      steps.push(step)
      prove leads_to(changes, start.sounds, steps, form.sounds)

      // The rest of this turn can't bring the word back within the limit, and might take minutes.
      if not shortens and form.sounds.size > limit { return none }
    }

    prove has_ended_turn(changes, steps, form)
    if form.sounds.size > limit { return none }
  }

  form.ensure_divided(divider)
  Run { steps, form }
}
