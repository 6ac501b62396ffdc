import ./samples { Rules, Word }

fn rewritten(word: Str, rules: [Text]) -> Text {
  start = samples.form(word)
  rewrite(start, choose(rules.map(rule => samples.change(rule)), start)).join("")
}

test "a change doesn't see its own work" {
  expect rewritten("epapapa", ["a > e / e C _"]) == "epepapa"
  expect rewritten("tata", ["a > 0 / . t _"]) == "tt"
}

test "a change doesn't see another's work" {
  expect rewritten("kaba", ["V > 0 / _ #", "b > p / _ #"]) == "kab"
  expect rewritten("pate", ["a > e", "e > a"]) == "peta"
  expect rewritten("kate", ["e > 0 / _ #", "t > d / V _ V"]) == "kad"
}

test "where sites overlap, the earlier change wins, and then the leftmost site" {
  expect rewritten("ta", ["a > e", "V > 0"]) == "te"
  expect rewritten("tra", ["r > s", "t r > d"]) == "tsa"
  expect rewritten("aaa", ["a a > e"]) == "ea"
  expect rewritten("ta", ["0 > e / # _", "0 > i / # _"]) == "eta"
  expect rewritten("tra", ["t r > d", "0 > e / t _ r"]) == "da"
}

test "an insertion can stand beside a rewrite" {
  expect rewritten("ta", ["t > d", "0 > e / _ t", "0 > r / t _"]) == "edra"
}

// The model lays the word out as a row of cells, with a gap on each side of every sound. A rewrite
// is made only if all the cells that it needs are still free.
test "matches a model that hands out cells" (word: Word, rules: Rules) {
  spelling = samples.spelling(word)
  var cells: List<Text> = [""]
  for letter in word { cells.append(["{letter.name}", ""]) }
  var is_taken = List.filled(cells.size, false)

  for rule in rules {
    for site in samples.change(rule.text()).sites(samples.form(spelling)) {
      (first, last) = if site.start == site.end {
        (2 * site.start, 2 * site.start)
      } else {
        (2 * site.start + 1, 2 * site.end - 1)
      }

      if is_taken[first..last + 1].has(true) { continue }
      for cell in first..=last {
        is_taken[cell] = true
        cells[cell] = if cell == first { site.replacement.join("") } else { "" }
      }
    }
  }

  expect rewritten(spelling, rules.map(rule => rule.text())) == cells.join("")
}
