// Why a change didn't rewrite a word, going by the forms in one mode's column.
import ./change { Change }
import ./column { Turn, form_after }
import ./syllables { Form }

// Each names another change, by its position in the word's list.
pub type Reason = lost_to(Size) | too_late(Size) | too_early(Size)

// Whether the change fits the word as it was after that many turns.
spec fn fits_after(change: Change, start: Form, turns: [Turn], count: Int) -> Bool {
  0 <= count <= turns.size and change.applies_in(form_after(start, turns[..count]))
}

spec fn fits_any(change: Change, start: Form, turns: [Turn], first: Int, last: Int) -> Bool {
  any count in first..last + 1 { fits_after(change, start, turns, count) }
}

// The whole rule for the change whose turn this is.
spec fn Reason.is_true(self, change: Change, turn: Turn, start: Form, turns: [Turn]) -> Bool {
  match (self, turn) {
    (:lost_to(winner), :lost_to(actual)) => winner == actual
    (:too_late(cause), :missed(seen)) => cause < seen
      and fits_after(change, start, turns, cause)
      and not fits_any(change, start, turns, cause + 1, seen)
    (:too_early(cause), :missed(seen)) => seen <= cause
      and fits_after(change, start, turns, cause + 1)
      and not fits_any(change, start, turns, seen, cause)
    else => false
  }
}

// Returns the change that rewrote the last form that this one fitted, before the one that it saw.
fn too_late(change: Change, start: Form, turns: [Turn], seen: Size) -> Size? {
  proved require seen <= turns.size and not fits_after(change, start, turns, seen)
  claim if result is some(cause) {
    Reason.too_late(cause).is_true(change, :missed(seen), start, turns)
  } else {
    not fits_any(change, start, turns, 0, seen)
  }

  for at in reverse 0..seen {
    invariant not fits_any(change, start, turns, at, seen)

    if turns[at] is :rewrote(_) and change.fits(column.latest(start, turns[..at])) { return at }
  }

  none
}

// Returns the change that made the first form that this one fits, after the one that it saw.
fn too_early(change: Change, start: Form, turns: [Turn], seen: Size) -> Size? {
  proved require seen <= turns.size and not fits_after(change, start, turns, seen)
  claim if result is some(cause) {
    Reason.too_early(cause).is_true(change, :missed(seen), start, turns)
  } else {
    not fits_any(change, start, turns, seen, turns.size)
  }

  for at in seen..turns.size {
    invariant not fits_any(change, start, turns, seen, at)

    if turns[at] is :rewrote(form) and change.fits(form) { return at }
  }

  none
}

// Whether these are all the true reasons for that change, and no others.
pub spec fn explain(
  reasons: [Reason],
  change: Change,
  turn: Turn,
  start: Form,
  turns: [Turn],
) -> Bool {
  every reason: Reason {
    reasons.has(reason) == reason.is_true(change, turn, start, turns)
  }
}

pub fn find(changes: [Change], start: Form, turns: [Turn], at: Size) -> List<Reason> {
  require at < turns.size
  proved require column.are_misses_true(changes, start, turns)
  claim explain(result, changes[at], turns[at], start, turns)

  // A change that missed the word has no reason only if it fits no form in the whole column.
  claim if turns[at] is :missed(_) {
    result.is_empty() == not fits_any(changes[at], start, turns, 0, turns.size)
  }

  match turns[at] {
    :rewrote(_) => []
    :lost_to(winner) => [:lost_to(winner)]
    :missed(seen) => {
      var reasons = List<Reason>()
      if too_late(changes[at], start, turns, seen) is some(cause) { reasons.push(:too_late(cause)) }
      if too_early(changes[at], start, turns, seen) is some(cause) {
        reasons.push(:too_early(cause))
      }

      reasons
    }
  }
}
