import ./old_simulator { OldSimulator }
import ./samples { Neighbor, Rewrite, Rule, Rules, Word }

fn rewritten(word: Str, rules: [Text]) -> Text {
  changes = rules.map(rule => samples.change(rule))
  run(samples.phonology().divider(), changes, samples.form(word)).form.sounds.join("")
}

test "a change sees what it has written to its left, but doesn't go back" {
  expect rewritten("epapapa", ["a > e / e C _"]) == "epepepe"
  expect rewritten("papape", ["a > e / _ C e"]) == "papepe"
}

test "a change sees what earlier changes did" {
  expect rewritten("kaba", ["V > 0 / _ #", "b > p / _ #"]) == "kap"
  expect rewritten("kaba", ["b > p / _ #", "V > 0 / _ #"]) == "kab"
}

test "syllables are divided again after every rewrite" {
  // ak.ra becomes a.tra, so the r no longer begins a syllable.
  expect rewritten("akra", ["k > t", "r > s / . _"]) == "atra"

  // ta.ta becomes tta, which has one syllable, so the second a is no longer after an edge and a t.
  expect rewritten("tata", ["a > 0 / . t _"]) == "tta"
}

test "growth and loss come to an end" {
  expect rewritten("ta", ["0 > e"]) == "eteae"
  expect rewritten("aa", ["a > a a"]) == "aaaa"
  expect rewritten("aa", ["a > 0"]) == ""
  expect rewritten("aa", ["a > 0", "0 > e"]) == "e"
}

fn expect_same_as_old_module(words: [Text], rules: [Text]) {
  var history = "{samples.declarations}"
  for word in words { history.add("word {word} gloss\n") }
  for rule in rules { history.add("change Old name: {rule}\n") }
  expect words.map(word => rewritten(word, rules))
    == OldSimulator.run(history).map(word => word.sounds.join(""))
}

test "every sample change matches the old module" {
  rule = Rule { rewrite: each(Rewrite.all), before: each(Neighbor.all), after: each(Neighbor.all) }
  expect_same_as_old_module(["a", "t", "etatata", "aaetra", "rtreatt"], [rule.text()])
}

test "a run of changes matches the old module" (word: Word, rules: Rules) {
  expect_same_as_old_module([samples.spelling(word)], rules.map(rule => rule.text()))
}
