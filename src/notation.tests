import ./samples

fn refusal(text: Str) -> Text {
  _ = samples.change(text) catch mistake { return mistake.message }
  "accepted"
}

test "each mistake in a change is explained" {
  unpaired = "a class after > needs one of its size at the same position before >"
  expect refusal("p b") == "a change needs a >"
  expect refusal("p > b / V") == "an environment needs a _"
  expect refusal("p > b / V _ _") == "'_' isn't a sound or a class"
  expect refusal("p > x") == "'x' isn't a sound or a class"
  expect refusal("p >") == "a side of > is empty; write 0 for nothing"
  expect refusal("0 > 0") == "0 > 0 changes nothing"
  expect refusal("p # > b") == "# and . can only come after the /"
  expect refusal(`{p t > b`) == `a { isn't closed`
  expect refusal(`{} > b`) == `there are no sounds between { and }`
  expect refusal(`{p t k} > {b d}`) == unpaired
  expect refusal("0 > V") == unpaired
  expect refusal(`{p p} > {b d}`) == "'p' would become two different sounds"
}

test "a class can be named, and can stand inside braces" {
  notation = Notation {
    phonology: samples.phonology(),
    classes: Map.of_pairs([("Lip", ["p", "b"])]),
  }

  expect notation.read_change("", 1, `{Lip V} > s`).target == [["p", "b", "a", "e", "i"]]
}
