import ./old_simulator { OldSimulator, OldWord }
import ./reader
import ./samples { Event, Events, Name, Word, no_limit }

pub fn latest_form(lineage: Lineage, mode: Mode) -> read Form {
  stage = lineage.stages.last() else return lineage.start
  match mode {
    :sequential => stage.sequential.form
    :simultaneous => stage.simultaneous.form
  }
}

// Returns every word at the end of a history.
fn vocabulary(text: Str, mode: Mode) -> List<OldWord> {
  history = reader.read(text)
  follow_all(history, no_limit).map(lineage => {
    dialect = history.dialects[lineage.dialect]
    gloss = dialect.words[lineage.word].gloss
    OldWord { dialect: dialect.name, gloss, sounds: latest_form(lineage, mode).sounds }
  })
}

fn spellings(events: Str, mode: Mode) -> List<Text> {
  vocabulary("{samples.declarations}{events}", mode).map(word => word.sounds.join(""))
}

test "only the changes of one century are simultaneous" {
  first = "word kaba sun\ncentury 1\nchange Old loss: V > 0 / _ #\n"
  second = "change Old devoicing: b > p / _ #"
  expect spellings(first + second, :sequential) == ["kap"]
  expect spellings(first + second, :simultaneous) == ["kab"]
  expect spellings(first + "century 2\n" + second, each(Mode.all)) == ["kap"]
}

test "a split in the middle of a century doesn't end it" {
  events = """
    word kaba sun
    century 1
    change Old loss: V > 0 / _ #
    split New from Old
    change New devoicing: b > p / _ #
    """
  expect spellings(events, :sequential) == ["kab", "kap"]
  expect spellings(events, :simultaneous) == ["kab", "kab"]
}

test "in sequential mode, a whole history matches the old module" (events: Events) {
  text = samples.history(events)
  expect vocabulary(text, :sequential) == OldSimulator.run(text)
}

const tidy_history = """
  vowels a e
  consonants p t
  class X = p t
  onsets pt
  language Old
  word papta the sun
  century 1
  change Old swap: \{a e} > \{e a} / X _ .
  split New from Old
  borrow New ta salt
  change New loss: t > 0 / # _
  """

// Spaces, line endings, characters that can't be seen, and those that mean something in a history.
const odd_characters = " \t\u{a0}\u{2003}\u{3000}\n\r\x0b\x0c\x1c\u{85}\u{2028}"
  + "\u{feff}\u{200b}\u{2060}\u{ad}\u{303}#.:-_/>\{}=0∅\\|*ˈˌ"

test "an untidy history is refused, or else matches the old module" {
  expect vocabulary(tidy_history, :sequential) == OldSimulator.run(tidy_history)

  odd = "{each(odd_characters.char_list())}".repeat(each(1, 2))
  for at in 0..=tidy_history.size {
    text = "{tidy_history[..at]}{odd}{tidy_history[at..]}"
    words = vocabulary(text, :sequential) catch reader.BadHistory(_) { continue }
    expect words == OldSimulator.run(text)
  }
}

test "a short spelling is refused, or else matches the old module" {
  sounds = each(
    "vowels a\nconsonants t h th",
    "vowels a ah\nconsonants t",  // Here h is only a part of a sound.
    "vowels a ˈa\nconsonants t h *h t* tˈh ˌ",
    "vowels a\nconsonants t h * ˈ",
  )
  top = "{sounds}\nlanguage Old\n"
  phonology = reader.read(top).phonology
  accepted = samples.short_spellings().filter(spelling => {
    _ = phonology.read_word(spelling) catch _ { return false }
    true
  })

  expect accepted.has("*t.ˈa")

  text = top + accepted.map(spelling => "word {spelling} {spelling}\n").join("")
  expect vocabulary(text, :sequential) == OldSimulator.run(text)
}

test "a word that doubles twelve times matches the old module" {
  text = samples.history(List.filled(12, Event.change(:original, samples.Rule {
    rewrite: :add_vowel,
    before: :vowel,
    after: :anything,
  })))

  expect vocabulary(text, :sequential) == OldSimulator.run(text)
}

fn loans(events: [Event], mode: Mode) -> List<OldWord> {
  vocabulary(samples.history(events), mode).filter(word => word.gloss == "loan")
}

test "a loan comes out the same without the changes before it" (
  before: Events,
  dialect: Name,
  loan: Word,
  after: Events,
  mode: Mode,
) {
  rest = [Event.borrow(dialect, loan)] + after.filter(event => event is not :borrow(_, _))
  earlier = before.filter(event => event is not :borrow(_, _))
  expect loans(earlier + rest, mode)
    == loans(earlier.filter(event => event is not :change(_, _)) + rest, mode)
}

fn words_of(dialect: Name, events: [Event], mode: Mode) -> List<OldWord> {
  vocabulary(samples.history(events), mode).filter(word => word.dialect == dialect.text)
}

test "a dialect comes out the same without the changes that others made after it split" (
  before: Events,
  after: Events,
  kept: Name,
  mode: Mode,
) {
  past = before + [Event.split(:north, :original), Event.split(:south, :north)]
  own = after.filter(event => event is not :change(dialect, _) or dialect == kept)
  expect words_of(kept, past + after, mode) == words_of(kept, past + own, mode)
}

test "separations are listed from the earliest, and one that heals still counts" {
  events = """
    word tede moon
    word ta stone
    word kaba sun
    word saba star
    century 1
    change Old loss: a > 0 / b _ #
    change Old devoicing: b > p / _ #
    century 2
    change Old loss: e > 0 / _ #
    change Old devoicing: d > t / _ #
    change Old devoicing: b > p / _ #
    """
  lineages = follow_all(reader.read("{samples.declarations}{events}"), no_limit)
  expect divergences(lineages).map(found => (found.lineage, found.century))
    == [(2, 1), (3, 1), (0, 2)]
  expect latest_form(lineages[2], :sequential) == latest_form(lineages[2], :simultaneous)
}

// The model stops the history after each century in turn, and compares the two vocabularies.
test "the first separation is in the first century that ends with a difference" (events: Events) {
  var expected: Int? = none, century = 0
  for end in 0..=events.size {
    if end < events.size and events[end] is not :next_century { continue }
    century += 1
    text = samples.history(events[..end])
    if vocabulary(text, :sequential) != vocabulary(text, :simultaneous) {
      expected = century
      break
    }
  }

  lineages = follow_all(reader.read(samples.history(events)), no_limit)
  expect divergences(lineages).first()?.century == expected
}

test "a selection takes just its gloss and dialect, and only those meet the limit" {
  events = """
    word ta salt
    word tatata sea salt
    century 1
    split New from Old
    borrow Old te salt
    change New raising: a > e
    """
  history = reader.read(samples.declarations + events)
  (selection, expected) = each(
    (Selection { gloss: "salt" }, "[(0, 0), (0, 2), (1, 0)]"),
    (Selection { gloss: "salt", dialect: "New" }, "[(1, 0)]"),
    (Selection { gloss: "sea salt", dialect: "Old" }, "[(0, 1)]"),
    (Selection { gloss: "sea" }, "[]"),
    (Selection { gloss: "salt", dialect: "Lost" }, "[]"),
  )
  found = follow_all(history, 5, selection).map(lineage => (lineage.dialect, lineage.word))
  expect "{found}" == expected
  expect follow_all(history, 5, Selection { gloss: "sea salt" }) fails TooLong {
    dialect: 1,
    word: 1,
    ..,
  }
}
