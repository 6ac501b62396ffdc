import random
import ./mark_model
import ./samples { Letter, Neighbor, Rewrite, Rule, Rules, Word }
import ./simultaneous

// The changes are named A, B and so on.
fn lettered(rules: [Text]) -> List<Change> {
  List.filled_by(rules.size, at => Change {
    ..samples.change(rules[at]),
    name: "ABCDE"[at..at + 1],
  })
}

fn marked(word: Str, rules: [Text]) -> List<Text> {
  phonology = samples.phonology()
  marks(phonology, phonology.divider(), lettered(rules), samples.form(word)).map(mark => {
    rewrite = "{mark.before} > {mark.after}".replace(".", "")
    "{mark.cause} {mark.effect.name} {mark.affected else "itself"}: {rewrite}"
  })
}

test "one change enables or blocks another" {
  expect marked("kaba", ["V > 0 / _ #", "b > p / _ #"]) == ["A enabled B: kaba > kab"]
  expect marked("kata", ["V > 0 / _ #", "t > d / V _ V"]) == ["A blocked B: kata > kat"]
}

test "a change can enable or block itself" {
  expect marked("epapa", ["a > e / e C _"]) == ["A enabled itself: epapa > epepa"]
  expect marked("tata", ["a > 0 / . t _"]) == ["A blocked itself: tata > tta"]
}

test "two changes rewrite one sound" {
  expect marked("ta", ["a > e", "V > i"]) == ["A overlapped B: ta > te"]
}

test "a rewrite that only moves a site has neither blocked nor enabled its change" {
  expect marked("tra", ["t r > r t", "t > d"]) == ["A overlapped B: tra > rta"]
  expect marked("rt", ["t > r e t", "t > d"]) == ["A overlapped B: rt > rret"]
  expect marked("taa", ["V V > e", "V > i / _ #"]) == ["A overlapped B: taa > te"]
  expect marked("tra", ["r > 0", "C V > 0"]) == ["A overlapped B: tra > ta"]
}

test "a rewrite can block a change in one place and enable it in another" {
  expect marked("ape", ["e > 0", `{e p} > s / _ #`])
    == ["A blocked B: ape > ap", "A enabled B: ape > ap"]
}

test "a change that's blocked in one place is still marked as overlapped in another" {
  expect marked("tat", ["t > d / # _", "t > 0 / _ #", `{t d} > s`])
    == ["A overlapped C: tat > dat", "B blocked C: dat > da"]
}

test "the mark names the change that mattered, wherever the site has moved" {
  expect marked("staba", ["0 > e / # _", "V > 0 / _ #", "t > d", "b > p / _ #"])
    == ["B enabled D: estaba > estab"]
}

test "a new syllable break is enough to enable a change" {
  expect marked("akra", ["k > t", "a > e / _ . C C"]) == ["A enabled B: akra > atra"]
}

test "one rewrite blocks one change and enables another" {
  expect marked("tak", ["a > e", `{t k} > {d g} / _ a`, "k > s / e _"])
    == ["A blocked B: tak > tek", "A enabled C: tak > tek"]
}

test "a site that's made and then lost was only blocked" {
  expect marked("ta", ["a > e", "e > i", "t > d / _ e"])
    == ["A enabled B: ta > te", "B blocked C: te > ti"]
}

test "when two gaps become one, an insertion is lost" {
  expect marked("tat", ["a > 0", "0 > s / C _"]).is_empty()
  expect marked("ta", ["a > 0", "0 > s"]) == ["A blocked B: ta > t"]
}

test "changes that don't meet have no marks" {
  expect marked("kaba", ["b > p / _ #", "V > 0 / _ #"]).is_empty()
  expect marked("kaba", ["k > 0", "0 > s / _ b", "b > p", "a > e"]).is_empty()
}

fn Mark.is_about(self, change: Change) -> Bool { (@affected else @cause) == change.name }

fn expect_true_marks(changes: [Change], start: Form, found: [Mark]) {
  model = mark_model.replay(changes, start)
  true_marks = model.true_marks()
  expect found.filter(mark => not true_marks.has(mark)) == []

  // Whatever else happened to a change, it has each mark that isn't in doubt.
  owed = model.owed_marks()
  expect owed.filter(mark => not found.has(mark)) == []
  expect model.explains_every_step(found)

  // No loss is in doubt, and nor is anything else if the change lost nothing.
  for change in changes {
    about = true_marks.filter(mark => mark.is_about(change))
    losses = about.filter(mark => mark.effect == :blocked)
    certain = if losses.is_empty() { about } else { losses }
    expect certain.filter(mark => not owed.has(mark)) == []
  }
}

fn expect_explained(word: Word, rules: [Rule]) {
  changes = lettered(rules.map(rule => rule.text()))
  start = samples.form(samples.spelling(word))
  divider = samples.phonology().divider()
  run = sequential.run(divider, changes, start)
  found = marks(samples.phonology(), divider, changes, start)
  expect_true_marks(changes, start, found)

  at_once = simultaneous.rewrite(start, simultaneous.choose(changes, start))
  if at_once != run.form.sounds { expect not found.is_empty() }

  // If a change applies more or less often than it could at the start, a mark says why.
  for index, change in changes {
    effects = found.filter(mark => mark.is_about(change)).map(mark => mark.effect)
    gained = run.steps.count(step => step.change == index) - change.sites(start).size
    if gained > 0 { expect effects.has(:enabled) }
    if gained < 0 { expect effects.has(:blocked) }
  }
}

test "every mark is true, and no separation goes unmarked" (word: Word, rules: Rules) {
  expect_explained(word, rules)
}

fn pick<T: Copy>(edit rng: random.Rng, choices: [T]) -> T { choices[rng.below(choices.size)] }

// Generated changes seldom apply twice to a word, so these have looser environments.
test "every mark is true, and no separation goes unmarked, when changes are crowded" {
  var rng = random.new(1)
  neighbors: List<Neighbor> = [Neighbor.anything, :anything, :anything] + Neighbor.all
  for _ in 0..3000 {
    word = List.filled_by(1 + rng.below(4), _ => pick(edit rng, Letter.all))
    expect_explained(word, List.filled_by(1 + rng.below(3), _ => Rule {
      rewrite: pick(edit rng, Rewrite.all),
      before: pick(edit rng, neighbors),
      after: pick(edit rng, neighbors),
    }))
  }
}
