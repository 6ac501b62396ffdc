import tasks
import ./old_simulator { OldSimulator }
import ./phonology { Phonology, is_made_of_sounds }
import ./samples

const every_line = """
  # A comment.
  vowels a a:
  consonants p t
  consonants th r
  class Stop = p t
  onsets tr

  language Old
  word tha:pa running   water
  century -2
  change Old final loss: a: > 0 / Stop _ #
  split New from Old
  century 1
  borrow New tra salt
  """

test "every kind of line is read" {
  history =
    read(each(every_line, "\u{feff}{every_line.replace("\n", "\r\n").replace(" ", "\u{a0}")}"))
  expect history.phonology.onsets == [["t", "r"]]
  expect history.dialects.map(dialect => dialect.name) == ["Old", "New"]

  dialect = history.dialects[1]
  expect dialect.words.map(word => (word.gloss, word.borrowed_in))
    == [("running water", none), ("salt", 1)]
  expect dialect.words[0].sounds == ["th", "a:", "p", "a"]
  expect dialect.changes_for(0).map(change => (change.century, change.name)) == [(-2, "final loss")]
}

fn refusal(text: Str) -> Text {
  _ = read(text) catch e { return "{e.line}: {e.message}" }
  "accepted"
}

test "mistakes among the declarations" {
  expect refusal("") == "1: the file ends with no language"
  expect refusal("\nvowel a") == "2: no line begins with 'vowel'"
  expect refusal("vowels") == "1: expected: vowels SOUND..."
  expect refusal("vowels a a") == "1: 'a' is already a sound or a class"
  expect refusal("vowels a\nclass V = a") == "2: 'V' is already a sound or a class"
  expect refusal("vowels 0") == "1: '0' can't name a sound or a class"
  expect refusal("vowels a-i") == "1: 'a-i' can't name a sound or a class"
  expect refusal("vowels a #") == "1: '#' can't name a sound or a class"
  expect refusal("class High = V") == "1: 'High' has no sounds"
  expect refusal("vowels a\nonsets a") == "2: the onset 'a' has a vowel in it"
  expect refusal("vowels a\nlanguage Old")
    == "2: vowels and consonants have to be declared before the language"
  expect refusal("century 1") == "1: 'century' has to come after the language's line"
  expect refusal("vowels \x1b") == "1: the line has a control character in it"
}

// The old module drops only one, and then skips the first line without a word.
test "a second byte-order mark is refused" {
  expect refusal("\u{feff}\u{feff}vowels o\n{samples.declarations}word po sun")
    == "1: the line begins with a stray byte-order mark"
}

test "mistakes among the events" {
  top = samples.declarations
  expect refusal("{top}vowels o") == "5: 'vowels' can't come after the language's line"
  expect refusal("{top}word pa") == "5: expected: word SPELLING GLOSS"
  expect refusal("{top}word po sun") == "5: 'po' isn't made of the declared sounds"
  expect refusal("{top}split New from Old") == "5: 'split' has to come after a century's line"
  expect refusal("{top}century 99999999999999999999") == "5: expected: century NUMBER"

  dated = "{top}century 1\n"
  expect refusal("{dated}century 1") == "6: each century has to be later than the one before"
  expect refusal("{dated}word pa sun") == "6: after the first century's line, use 'borrow'"
  expect refusal("{dated}borrow New pa sun") == "6: there's no dialect named 'New' yet"
  expect refusal("{dated}split Old from Old") == "6: there's already a dialect named 'Old'"
  expect refusal("{dated}change Old p > b") == "6: expected: change DIALECT NAME: RULE"
  expect refusal("{dated}change Old : p > b") == "6: expected: change DIALECT NAME: RULE"
  expect refusal("{dated}change Old voicing: p > x") == "6: 'x' isn't a sound or a class"
}

test "onsets, classes and changes take no signs" {
  sign = each("*", ".", "ˈ", "ˌ")
  expect refusal("consonants t r\nonsets {sign}tr")
    == "2: '{sign}tr' isn't made of the declared sounds"
  expect refusal("vowels a\nclass Low = {sign}a") == "2: '{sign}a' isn't a sound or a class"

  message = if sign == "." {
    "# and . can only come after the /"
  } else {
    "'{sign}a' isn't a sound or a class"
  }

  expect refusal("{samples.declarations}century 1\nchange Old raising: {sign}a > e")
    == "6: {message}"
}

// Changes one byte of a valid history, or cuts the history off there.
test "a damaged history is read or refused" (position: u16, new_byte: u8?) {
  var input = copy every_line.bytes
  index = Int(position) % input.size
  if new_byte is some(byte) { input[index] = byte } else { input.truncate(index) }
  _ = tasks.isolated(limits: tasks.Limits { cpu: :total(1s) }, () => refusal(input.utf8_lossy()))
}

test "a change keeps the dialect on its line, whichever inherits it that century" {
  events = """
    word pa water
    century 1
    change Old voicing: p > b
    split Middle from Old
    change Middle raising: a > e
    split New from Middle
    change New raising: e > i
    """
  dialect = read(samples.declarations + events).dialects[2]
  expect dialect.changes_for(0).map(change => change.dialect) == ["Old", "Middle", "New"]
}

// The old module accepts any spelling, so it shows which signs would be dropped.
test "a word or a loan is refused just if it would lose a stress sign that some sound has" {
  (sounds, meaningful) = each(
    ("vowels a\nconsonants t h\nclass ˈX = a", ""),
    ("vowels a ˈa\nconsonants t h", "ˈ"),
    ("vowels a\nconsonants t *h tˌh", "ˌ"),
    ("vowels a ˈa aˌ\nconsonants t h", "ˈˌ"),
    ("vowels a ˌe\nconsonants t h ˈ", "ˈˌ"),
  )
  top = "{sounds}\nlanguage Old\n"
  phonology = read(top).phonology
  spellings = samples.short_spellings().filter(spelling => spelling.char_count() <= 4)
  old_words = OldSimulator.run(top + spellings.map(spelling => "word {spelling} sun\n").join(""))

  start = top + each("word", "century 1\nborrow Old")
  for at, spelling in spellings {
    kept = old_words[at].sounds.join("")
    lost = meaningful.char_list().filter(sign => kept.count("{sign}") != spelling.count("{sign}"))
    outcome = refusal("{start} {spelling} sun")
    quoted = "{start.lines().size}: '{spelling}'"
    if not is_made_of_sounds(phonology, spelling) {
      expect outcome == "{quoted} isn't made of the declared sounds"
    } else if lost.is_empty() {
      expect outcome == "accepted"
    } else {
      expect outcome.starts_with("{quoted} would lose a {lost[0]},")
    }
  }
}

// The sounds that each class and onset stands for, by its name or spelling. An onset that can't be
// cut is left out.
fn meanings(lines: [Text]) -> Map<Text, List<Text>> {
  var found = Map<Text, List<Text>>()
  var names = Notation { phonology: Phonology {} }
  for line in lines {
    words = line.words().list()
    match words[0] {
      "vowels" => for sound in words[1..] { names.phonology.vowels.push(sound) }
      "consonants" => for sound in words[1..] { names.phonology.consonants.push(sound) }
      "class" => found[words[1]] = names.expand(words[3..])
      else => for onset in words[1..] {
        if names.phonology.read(onset) is some(sounds) { found[onset] = sounds }
      }
    }
  }

  found
}

const sound_lines: List<Text> = [
  "vowels a",
  "vowels e sr",
  "consonants t s r k hw",
  "consonants p ts",
  "consonants kh",  // With this, khw can't be cut at all.
]

const other_lines: List<Text> = [
  "class Vowel = V",
  "class Mixed = a C",
  "class Plain = a t",
  "onsets tr tsr",
  "onsets t-sr",
  "onsets t-s-r",
  "onsets khw",
]

// Tries every way to add up to `count` more lines below some that are accepted.
fn try_lines_below(above: [Text], count: Size) {
  if count == 0 { return }

  for line in (sound_lines + other_lines).filter(line => not above.has(line)) {
    lines = above + [line]
    outcome = refusal(lines.join("\n"))
    is_accepted = outcome.ends_with("the file ends with no language")
    if sound_lines.has(line) {
      if_first = meanings([line] + above)
      altered = meanings(above).filter((name, sounds) => if_first.get(name) != sounds)
      expect is_accepted == altered.is_empty()
      expect is_accepted or altered.any((name, _) => {
        outcome.starts_with("{lines.size}: ") and outcome.contains("'{name}'")
      })
    }

    if is_accepted { try_lines_below(lines, count - 1) }
  }
}

test "a line of sounds is refused just if a class or an onset would differ with that line first" {
  try_lines_below([], 5)
}
