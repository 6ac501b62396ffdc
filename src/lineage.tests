import ./old_simulator { OldSimulator, OldWord }
import ./reader
import ./samples { Event, Events, Name, Word }

// Returns every word at the end of a history.
fn vocabulary(text: Str, mode: Mode) -> List<OldWord> {
  history = reader.read(text)
  trace_all(history).map(lineage => {
    dialect = history.dialects[lineage.dialect]
    gloss = dialect.words[lineage.word].gloss
    OldWord { dialect: dialect.name, gloss, sounds: lineage.latest(mode).sounds }
  })
}

fn spellings(events: Str, mode: Mode) -> List<Text> {
  vocabulary("{samples.declarations}{events}", mode).map(word => word.sounds.join(""))
}

test "only the changes of one century are simultaneous" {
  first = "word kaba sun\ncentury 1\nchange Old loss: V > 0 / _ #\n"
  second = "change Old devoicing: b > p / _ #"
  expect spellings(first + second, :sequential) == ["kap"]
  expect spellings(first + second, :simultaneous) == ["kab"]
  expect spellings(first + "century 2\n" + second, each(Mode.all)) == ["kap"]
}

test "a split in the middle of a century doesn't end it" {
  events = """
    word kaba sun
    century 1
    change Old loss: V > 0 / _ #
    split New from Old
    change New devoicing: b > p / _ #
    """
  expect spellings(events, :sequential) == ["kab", "kap"]
  expect spellings(events, :simultaneous) == ["kab", "kab"]
}

test "in sequential mode, a whole history matches the old module" (events: Events) {
  text = samples.history(events)
  expect vocabulary(text, :sequential) == OldSimulator.run(text)
}

fn loans(events: [Event], mode: Mode) -> List<OldWord> {
  vocabulary(samples.history(events), mode).filter(word => word.gloss == "loan")
}

test "a loan comes out the same without the changes before it" (
  before: Events,
  dialect: Name,
  loan: Word,
  after: Events,
  mode: Mode,
) {
  rest = [Event.borrow(dialect, loan)] + after.filter(event => event is not :borrow(_, _))
  earlier = before.filter(event => event is not :borrow(_, _))
  expect loans(earlier + rest, mode)
    == loans(earlier.filter(event => event is not :change(_, _)) + rest, mode)
}

fn words_of(dialect: Name, events: [Event], mode: Mode) -> List<OldWord> {
  vocabulary(samples.history(events), mode).filter(word => word.dialect == dialect.text)
}

test "a dialect comes out the same without the changes that others made after it split" (
  before: Events,
  after: Events,
  kept: Name,
  mode: Mode,
) {
  past = before + [Event.split(:north, :original), Event.split(:south, :north)]
  own = after.filter(event => event is not :change(dialect, _) or dialect == kept)
  expect words_of(kept, past + after, mode) == words_of(kept, past + own, mode)
}
