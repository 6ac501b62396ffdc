// Why a list of changes that's in order of century has each century's changes side by side.
part of history

proof fn century_is_slice(changes: [Change], century: Int, start: Int, end: Int) {
  require 0 <= start <= end <= changes.size
  require every at, change in changes { (change.century == century) == (start <= at < end) }
  claim identical(of_century(changes, century), changes[start..end])

  // The century has none of the changes before the slice, all in it, and none after it.
  filter_none(changes[..start], change => change.century == century)
  filter_all(changes[start..end], change => change.century == century)
  filter_none(changes[end..], change => change.century == century)
}

proof fn runs_are_centuries(changes: [Change]) {
  require are_in_order(changes)
  decreases changes.size
  claim are_centuries_of(changes, changes.chunks_by(change => change.century))

  if changes.size > 0 {
    runs = changes.chunks_by(change => change.century)
    first = runs[0]
    rest = changes[first.size..]
    later = rest.chunks_by(change => change.century)
    prove identical(runs, [first] + later) and identical(changes, first + rest)
    prove every change in first { change.century == changes[0].century }
    prove every change in rest { change.century > changes[0].century }
    runs_are_centuries(rest)
    century_is_slice(changes, changes[0].century, 0, first.size)
    prove every run in later { run[0].century > changes[0].century }
    prove every run in later { identical(run, of_century(changes, run[0].century)) } by {
      filter_none(first, change => change.century == run[0].century)
      filter_join(first, rest, change => change.century == run[0].century)
    }
  }
}
