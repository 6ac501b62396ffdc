import ./mode { Mode }
import ./samples

fn reasons_for(at: Size, mode: Mode, word: Str, rules: [Str]) -> List<Reason> {
  changes = samples.dated(rules)
  start = samples.form(word)
  turns = match mode {
    :sequential => column.in_turn(samples.phonology().divider(), changes, start)
    :simultaneous => column.at_once(samples.phonology().divider(), changes, start)
  }

  find(changes, start, turns, at)
}

test "a change is too late for the last form that it fitted, and too early for the first" {
  there_and_back = ["e > a", "", "a > e", "", "t > d", "", "e > a", ""]
  rules = there_and_back.list() + ["e > i", "", "d > t", "", "a > e", "", "t > k"]
  expect reasons_for(4, each(Mode.all), "te", rules) == [:too_late(3), :too_early(6)]
}

test "a change has no reason if it applies, or fits no form" {
  expect reasons_for(each(0, 1), each(Mode.all), "ta", ["a > e", "k > g"]) == []
}

test "a match that would change nothing doesn't fit" {
  expect reasons_for(1, each(Mode.all), "ta", ["a > 0", "", "V > a"]) == []
}

test "in simultaneous mode, a change is too early for one above it in its century" {
  expect reasons_for(1, :simultaneous, "ade", ["e > 0 / _ #", "d > t / _ #"]) == [:too_early(0)]
}

test "a form from partway through a century counts, though no change saw it" {
  rules = ["e > 0 / _ #", "d > t", "", "d > s / _ #"]
  expect reasons_for(2, :simultaneous, "ade", rules) == [:too_late(1)]
}

test "a loss stands alone" {
  rules = ["t > d", "a > e", "a > i", "", "e > a"]
  expect reasons_for(2, :simultaneous, "ta", rules) == [:lost_to(1)]
  expect reasons_for(2, :sequential, "ta", rules) == [:too_late(1), :too_early(3)]
}

test "each form is divided before a change is tried on it" {
  expect reasons_for(0, each(Mode.all), "ata", ["t > d / _ .", "a > 0 / _ #"]) == [:too_early(1)]
}
