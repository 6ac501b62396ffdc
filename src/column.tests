import ./mode { Mode }
import ./samples

fn shown(mode: Mode, word: Str, rules: [Str]) -> List<Text> {
  phonology = samples.phonology()
  turns = match mode {
    :sequential => in_turn(phonology.divider(), samples.dated(rules), samples.form(word))
    :simultaneous => at_once(phonology.divider(), samples.dated(rules), samples.form(word))
  }

  turns.map(turn => match turn {
    :rewrote(form) => phonology.spell(form)
    :lost_to(winner) => "lost to {winner}"
    :missed(_) => "-"
  })
}

test "each change shows the word with its own rewrites and those above it" {
  rules = ["e > 0 / _ #", "d > t / _ #", "a > i", "", "d > s"]
  expect shown(:sequential, "adade", rules) == ["a.dad", "a.dat", "i.dit", "i.sit"]
  expect shown(:simultaneous, "adade", rules) == ["a.dad", "-", "i.did", "i.sis"]
}

test "a change is lost to the first-written one that overlapped it, wherever that was" {
  rules = ["e > i", "", "a > e", "t > 0 / _ #", "t > d / # _", "t > s"]
  expect shown(:simultaneous, "tat", rules) == ["-", "tet", "te", "de", "lost to 2"]
}

test "a change isn't lost to one that lost too, nor if it wins anywhere" {
  expect shown(:simultaneous, "tak", ["t > d", "t a > e", "a k > i", "a > e"])
    == ["dak", "lost to 0", "di", "lost to 2"]
  expect shown(:simultaneous, "tat", ["t > d / # _", "t > s"]) == ["dat", "das"]
}

test "an insertion can lose its gap" {
  expect shown(:simultaneous, "ta", ["0 > e / # _", "0 > i / # _"]) == ["e.ta", "lost to 0"]
}
