// One mode's column of a trace: what each of a word's changes made of it, or why it didn't apply. A
// change is known here by its position in the word's list of changes.
import ./change { Change }
import ./history
import ./sequential { Step }
import ./simultaneous { Choice }
import ./syllables { Divider, Form }
import ./reason { Reason }

pub type Turn =
  | rewrote(Form)  // This is the word afterwards.
  | lost_to(Size)  // It fitted the form that it saw, but this change overlapped it and won.
  | missed(Size)   // It didn't fit the form that it saw, which is the word after this many turns.

pub spec fn form_after(start: Form, turns: [Turn]) -> Form {
  turn = turns.last() else return start
  if turn is :rewrote(form) { form } else { form_after(start, turns[..turns.size - 1]) }
}

pub fn latest(start: Form, turns: [Turn]) -> read Form {
  claim result == form_after(start, turns)

  for at in reverse 0..turns.size {
    if turns[at] is :rewrote(form) { return form }
  }

  start
}

// Whether each change that's said to have missed the word doesn't fit the form that it saw.
pub spec fn are_misses_true(changes: [Change], start: Form, turns: [Turn]) -> Bool {
  turns.size <= changes.size and every at, turn in turns {
    if turn is :missed(above) {
      above <= at and not changes[at].applies_in(form_after(start, turns[..above]))
    }
  }
}

// Whether this is what the change at that position makes of `seen` in sequential mode.
spec fn Turn.is_run_of(self, change: [Change], at: Int, seen: Form) -> Bool {
  match self {
    :rewrote(form) => form.is_divided() and any steps: List<Step> {
      steps.size > 0 and sequential.is_run(change, seen, steps, form)
    }
    :lost_to(_) => false
    :missed(above) => above == at and sequential.is_run(change, seen, [], seen)
  }
}

pub spec fn are_in_turn(changes: [Change], start: Form, turns: [Turn]) -> Bool {
  turns.size == changes.size and every at, turn in turns {
    turn.is_run_of(changes[at..at + 1], at, form_after(start, turns[..at]))
  }
}

// Sequential mode's column.
pub fn in_turn(divider: Divider, changes: [Change], start: Form) -> List<Turn> {
  proved require start.is_divided()
  claim are_in_turn(changes, start, result) and are_misses_true(changes, start, result)

  var turns = List<Turn>(), form = copy start
  for at in 0..changes.size {
    invariant form.is_divided() and form == form_after(start, turns)

    run = sequential.run(divider, changes[at..at + 1], form)
    form = run.form
    turns.push(if run.steps.is_empty() { :missed(at) } else { :rewrote(form) })
  }

  turns
}

// Whether a chosen rewrite overlaps a place where this change applies.
spec fn is_in_way(choice: Choice, change: Change, seen: Form) -> Bool {
  any at in 0..seen.sounds.size + 1 {
    change.applies_at(seen, at) and choice.site.meets(at, at + change.target.size)
  }
}

// A century of simultaneous mode. Its changes are the word's from `first` on, and all see one form.
data Century { first: Size, changes: [Change], seen: read Form, choices: [Choice] }

// Whether this is what became of the century's change at that position.
spec fn Century.has_turn(self, at: Int, turn: Turn) -> Bool {
  change = @changes.get(at) else return false
  has_rewritten = any choice in @choices { choice.change == at }

  match turn {
    :rewrote(form) => has_rewritten
      and form.is_divided()
      and form.sounds
        == simultaneous.with_rewrites(@seen.sounds, @choices.filter(choice => choice.change <= at))
    :lost_to(winner) => not has_rewritten
      and any choice in @choices {
        @first + choice.change == winner and is_in_way(choice, change, @seen)
      }
      and every choice in @choices {
        if is_in_way(choice, change, @seen) { winner <= @first + choice.change }
      }
    :missed(above) => above == @first and not change.applies_in(@seen)
  }
}

fn Century.turn(self, divider: Divider, at: Size) -> Turn {
  require at < @changes.size
  proved require simultaneous.are_chosen(@changes, @seen, @choices)
  claim @has_turn(at, result)

  if @choices.any(choice => choice.change == at) {
    so_far = @choices.filter(choice => choice.change <= at)
    return :rewrote(divider.divide(simultaneous.rewrite(@seen, so_far)))
  }

  sites = @changes[at].sites(@seen)
  rivals = @choices.filter(choice => sites.any(site => choice.site.overlaps(site)))
  winner = rivals.min_by(choice => choice.change) else return :missed(@first)
  :lost_to(@first + winner.change)
}

// Whether these turns are those of one century, whose changes are the word's from `first` on.
spec fn are_turns_of(changes: [Change], first: Int, seen: Form, turns: [Turn]) -> Bool {
  turns.size == changes.size and any choices: List<Choice> {
    simultaneous.are_chosen(changes, seen, choices)
      and every at, turn in turns { Century { first, changes, seen, choices }.has_turn(at, turn) }
  }
}

fn century_turns(divider: Divider, changes: [Change], first: Size, seen: Form) -> List<Turn> {
  claim are_turns_of(changes, first, seen, result)

  choices = simultaneous.choose(changes, seen)
  century = Century { first, changes, seen, choices }
  List.filled_by(changes.size, at => century.turn(divider, at))
}

// Whether the changes from `first` up to `end` are all those of one century.
spec fn is_century(changes: [Change], first: Int, end: Int) -> Bool {
  0 <= first < end <= changes.size and every at, change in changes {
    (change.century == changes[first].century) == (first <= at < end)
  }
}

// Whether each century that has turns goes on from the latest form above it.
spec fn are_centuries(changes: [Change], start: Form, turns: [Turn]) -> Bool {
  every end in 0..turns.size + 1 {
    every first in 0..end {
      if is_century(changes, first, end) {
        are_turns_of(
          changes[first..end],
          first,
          form_after(start, turns[..first]),
          turns[first..end],
        )
      }
    }
  }
}

pub spec fn are_at_once(changes: [Change], start: Form, turns: [Turn]) -> Bool {
  turns.size == changes.size and are_centuries(changes, start, turns)
}

// Simultaneous mode's column.
pub fn at_once(divider: Divider, changes: [Change], start: Form) -> List<Turn> {
  proved require history.are_in_order(changes)
  claim are_at_once(changes, start, result) and are_misses_true(changes, start, result)

  var turns = List<Turn>()
  while turns.size < changes.size {
    invariant turns.size <= changes.size and are_centuries(changes, start, turns)
    invariant if 0 < turns.size < changes.size {
      changes[turns.size - 1].century < changes[turns.size].century
    }

    first = turns.size
    end = changes.partition_point(change => change.century <= changes[first].century)
    turns.append(century_turns(divider, changes[first..end], first, latest(start, turns)))
  }

  turns
}

// Both lists have an item for each change.
pub data Column { turns: List<Turn>, reasons: List<List<Reason>> }

pub spec fn Column.is_explained(self, changes: [Change], start: Form) -> Bool {
  @turns.size == changes.size and @reasons.size == changes.size and every at, turn in @turns {
    reason.explain(@reasons[at], changes[at], turn, start, @turns)
  }
}

pub fn explained(changes: [Change], start: Form, take turns: List<Turn>) -> Column {
  proved require turns.size == changes.size and are_misses_true(changes, start, turns)
  claim result.turns == old turns and result.is_explained(changes, start)

  reasons = List.filled_by(turns.size, at => reason.find(changes, start, turns, at))
  Column { turns, reasons }
}

// Whether the change neither rewrote the word nor has a reason.
pub fn Column.is_bare(self, change: Size) -> Bool {
  @turns[change] is not :rewrote(_) and @reasons[change].is_empty()
}
