import ./old_simulator { OldSimulator }
import ./samples

fn refusal(text: Str) -> Text {
  _ = samples.change(text) catch mistake { return mistake.message }
  "accepted"
}

test "each mistake in a change is explained" {
  unpaired = "a class after > needs one of its size at the same position before >"
  expect refusal("p b") == "a change needs a >"
  expect refusal("p > b / V") == "an environment needs a _"
  expect refusal("p > b / V _ _") == "'_' isn't a sound or a class"
  expect refusal("p > x") == "'x' isn't a sound or a class"
  expect refusal("p >") == "a side of > is empty; write 0 for nothing"
  expect refusal("0 > 0") == "0 > 0 changes nothing"
  expect refusal("p # > b") == "# and . can only come after the /"
  expect refusal(`{p t > b`) == `a { isn't closed`
  expect refusal(`{} > b`) == `there are no sounds between { and }`
  expect refusal(`{p t k} > {b d}`) == unpaired
  expect refusal("0 > V") == unpaired
  expect refusal(`{p p} > {b d}`) == "'p' would become two different sounds"
}

test "a class can be named, and can stand inside braces" {
  notation = Notation {
    phonology: samples.phonology(),
    classes: Map.of_pairs([("Lip", ["p", "b"])]),
  }

  expect notation.read_change("", "Old", 1, `{Lip V} > s`).target == [["p", "b", "a", "e", "i"]]
}

// All but the last two classes have two sounds, so that any of them can pair with any other.
fn two_of_each() -> Notation {
  Notation {
    phonology: Phonology { vowels: ["a", "e"], consonants: ["t", "r"] },
    classes: Map.of_pairs([("Mixed", ["r", "a"]), ("Lone", ["t"]), ("Twice", ["e", "e"])]),
  }
}

// Every row of one to three items.
fn rows_of(items: [Text]) -> List<List<Text>> {
  var rows = List<List<Text>>()
  for first in items {
    rows.push([first])
    for second in items {
      rows.push([first, second])
      for third in items { rows.push([first, second, third]) }
    }
  }

  rows
}

fn Notation.read_rows(self, target: [Text], result: [Text]) -> Change {
  @read_change("", "Old", 1, "{target.join(" ")} > {result.join(" ")}")
}

fn has_no_repeat(row: [Text]) -> Bool { Set.of(row).size == row.size }

test "a change that reorders or drops classes and sets is refused, or each keeps its own sound" {
  notation = two_of_each()
  items: List<Text> = ["V", "C", "Mixed", "Lone", "Twice", `{r t}`, `{t r}`, `{a e}`, `{a a}`]
  for target in rows_of(items).filter(row => has_no_repeat(row)) {
    for written in rows_of(target).filter(row => has_no_repeat(row)) {
      change = notation.read_rows(target, written) catch _ { continue }
      for at, name in written {
        matched = notation.expand(name.trim_prefix("\{").trim_suffix("}").words().list())
        expect match change.outputs[at] {
          :sound(sound) => matched.all(own => own == sound)
          :paired(pairs) if target[at] == name => pairs.all((own, sound) => own == sound)
          :paired(pairs) => pairs.all((_, sound) => matched.all(own => own == sound))
        }
      }
    }
  }
}

fn positions(row: [Text], name: Str) -> Set<Int> {
  var found = Set<Int>()
  for at, item in row {
    if item == name { found.add(at) }
  }

  found
}

fn changes_place(item: Str, target: [Text], written: [Text]) -> Bool {
  (before, after) = (positions(target, item), positions(written, item))
  not before.has_all(after) and not after.has_all(before)
}

// Returns what a change writes, or else why it's refused.
fn Notation.outcome(self, target: [Text], result: [Text]) -> Text {
  "{@read_rows(target, result).outputs}" catch mistake { mistake.message }
}

test "just what changes place is refused, a class first, and any other class reads as in braces" {
  notation = two_of_each()
  class = each("V", "C", "Mixed", "Lone", "Twice")
  rows = rows_of([class, if class == "V" { "C" } else { "V" }, "\{{class}}", `{r t}`])
  for target in rows {
    for written in rows {
      moved = ["V", "C", "Mixed"].filter(name => changes_place(name, target, written))
      outcome = notation.outcome(target, written)
      if not moved.is_empty() {
        expect moved.any(name => outcome.starts_with("'{name}' changes place, but classes"))
      } else if changes_place(`{r t}`, target, written) {
        expect outcome.starts_with(`'{r t}' changes place, but sets`)
      } else {
        braced = written.map(item => if item.starts_with("\{") { item } else { "\{{item}}" })
        expect outcome == notation.outcome(target, braced) and not outcome.contains("changes place")
      }
    }
  }
}

test "a set counts if it has two sounds and no class, and is known by its sounds in order" {
  notation = two_of_each()
  (other, counts) = each(
    (`{t r}`, true),
    (`{r t t}`, true),
    (`{r t a}`, true),
    (`{e}`, false),
    (`{e e}`, false),
    (`{r Lone}`, false),
    (`{r t V}`, false),
  )
  rows = rows_of([`{r t}`, other, "a"])
  sets: List<Text> = if counts { [`{r t}`, other] } else { [`{r t}`] }
  for target in rows {
    for written in rows {
      moved = sets.filter(set => changes_place(set, target, written))
      outcome = notation.outcome(target, written)
      if moved.is_empty() {
        expect not outcome.contains("changes place")
      } else {
        expect moved.any(set => outcome.starts_with("'{set}' changes place, but sets"))
      }
    }
  }
}

// Whether the old module applies the change to some word, leaving syllables aside. These words have
// an a with every number of t's, up to three, on each side.
fn fits_some_word(rule: Str) -> Bool {
  words = List.filled_by(16, at => "word {"t".repeat(at / 4)}a{"t".repeat(at % 4)} gloss\n")
  history = "{samples.declarations}{words.join("")}change Old name: {rule.replace(".", "")}"
  OldSimulator.run(history).any(word => not word.sounds.has("a"))
}

test "an environment is refused just if its word edges keep it from fitting any word" {
  message = "the environment looks past a #, but a change sees only one word"
  var sides = rows_of(["#", ".", each("t", "C", `{t r}`)])
  sides.push([])
  for before in sides {
    for after in sides {
      rule = "a > e / {before.join(" ")} _ {after.join(" ")}"
      expect refusal(rule) == if fits_some_word(rule) { "accepted" } else { message }
    }
  }
}
