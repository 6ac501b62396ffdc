// Follows one word change by change, in both modes. A change is known here by its position in the
// word's list of changes.
import ./change { Change }
import ./column { Column }
import ./history { Dialect }
import ./syllables { Divider, Form }

pub data Trace {
  start: Form,
  before_loan: List<Change>,  // Those that fit `start`, but came before the word did.
  sequential: Column,
  simultaneous: Column,
}

pub fn make_trace(divider: Divider, dialect: Dialect, word: Size) -> Trace {
  require word < dialect.words.size
  spec own = dialect.changes_for(word)

  // It has the word's own changes and no others, so the rules on loans and splits hold of it.
  claim result.start.sounds == dialect.words[word].sounds and result.start.is_divided()
  claim column.are_in_turn(own, result.start, result.sequential.turns)
  claim column.are_at_once(own, result.start, result.simultaneous.turns)

  // Every reason is true, and none is left out.
  claim result.sequential.is_explained(own, result.start)
  claim result.simultaneous.is_explained(own, result.start)

  claim identical(
    result.before_loan,
    dialect.changes_before(word).filter(change => change.applies_in(result.start)),
  )

  changes = dialect.changes_for(word)
  start = divider.divide(dialect.words[word].sounds)
  before_loan = dialect.changes_before(word).filter(change => change.fits(start))
  sequential = column.explained(changes, start, column.in_turn(divider, changes, start))
  simultaneous = column.explained(changes, start, column.at_once(divider, changes, start))
  Trace { start, before_loan, sequential, simultaneous }
}

// Returns the changes that get a row.
pub fn Trace.rows(self) -> List<Size> {
  claim result.strictly_sorted((above, below) => above < below)
  claim every change in result { change < @sequential.turns.size }
  claim every change in 0..@sequential.turns.size {
    result.has(change)
      == (@sequential.turns[change] is :rewrote(_)
        or @sequential.reasons[change].size > 0
        or @simultaneous.turns[change] is :rewrote(_)
        or @simultaneous.reasons[change].size > 0)
  }

  var rows = List<Size>()
  for change in 0..@sequential.turns.size {
    if not (@sequential.is_bare(change) and @simultaneous.is_bare(change)) { rows.push(change) }
  }

  rows
}

// Whether the columns' latest forms differ after that many changes.
pub fn Trace.differs_after(self, count: Size) -> Bool {
  spec one = column.form_after(@start, @sequential.turns[..count]).sounds
  spec other = column.form_after(@start, @simultaneous.turns[..count]).sounds
  require count <= @sequential.turns.size and count <= @simultaneous.turns.size
  claim result == (one != other)

  column.latest(@start, @sequential.turns[..count]).sounds
    != column.latest(@start, @simultaneous.turns[..count]).sounds
}

// Returns the change at which a century's columns separate or rejoin for the last time, or none if
// the century ends as it began. Its changes go from `first` up to `end`.
pub fn Trace.turning_row(self, first: Size, end: Size) -> Size? {
  require first <= end <= @sequential.turns.size and end <= @simultaneous.turns.size
  claim (result is none) == (@differs_after(first) == @differs_after(end))
  claim if result is some(row) {
    first <= row < end
      and @differs_after(row) == @differs_after(first)
      and every later in row + 1..end + 1 { @differs_after(later) == @differs_after(end) }
  }

  differs = @differs_after(end)
  if @differs_after(first) == differs { return none }

  var row = end - 1
  while @differs_after(row) == differs { row -= 1 }
  row
}
