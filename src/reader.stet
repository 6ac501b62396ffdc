// Reads a history file. README.md describes its lines.
import unicode
import ./history { History }
import ./mistake { Mistake }
import ./notation { Notation }
import ./phonology { Phonology }

pub data BadHistory { line: Int, message: Text }

table usage(keyword: Str) -> Str? {
  "vowels"     => "vowels SOUND..."
  "consonants" => "consonants SOUND..."
  "class"      => "class NAME = SOUND..."
  "onsets"     => "onsets CLUSTER..."
  "language"   => "language NAME"
  "word"       => "word SPELLING GLOSS"
  "century"    => "century NUMBER"
  "change"     => "change DIALECT NAME: RULE"
  "borrow"     => "borrow DIALECT SPELLING GLOSS"
  "split"      => "split DIALECT from DIALECT"
  else         => none
}

fn misshapen(keyword: Str) -> Mistake {
  Mistake(
    if usage(keyword) is some(shape) {
      "expected: {shape}"
    } else {
      "no line begins with '{keyword}'"
    }
  )
}

fn is_declaration(keyword: Str) -> Bool {
  keyword is "vowels" | "consonants" | "class" | "onsets" | "language"
}

fn check_new_name(names: Notation, name: Str) {
  if notation.is_nothing(name)
      or name.bytes.any(byte => byte == '-' or notation.punctuation.has(byte)) {
    fail Mistake("'{name}' can't name a sound or a class")
  }

  if names.phonology.has(name) or names.class(name) is not none {
    fail Mistake("'{name}' is already a sound or a class")
  }
}

// A class or an onset, which was worked out from the sounds that were declared above it.
type Dependent = class(name: Text, members: List<Text>) | onset(spelling: Text, cluster: List<Text>)

// `phonology` has just had a line of sounds added to the class `grown`, which is V or C.
fn Dependent.check_unaffected(self, phonology: Phonology, grown: Str) {
  advice = "declare the sounds above it"
  match self {
    :class(name, members) => if members.has(grown) {
      fail Mistake("the class '{name}' has already used {grown}; {advice}")
    }
    :onset(spelling, cluster) => if phonology.read(spelling) != cluster {
      fail Mistake("the onset '{spelling}' would be cut differently; {advice}")
    }
  }
}

// Reads a line of the first part. That ends with the language's line, which starts the history.
fn declare(
  edit names: Notation,
  edit dependents: List<Dependent>,
  keyword: Str,
  rest: [Str],
) -> History? {
  match (keyword, rest) {
    ("vowels" | "consonants", [_, ..]) => {
      grown = if keyword == "vowels" { "V" } else { "C" }
      for sound in rest {
        check_new_name(names, sound)
        edit sounds = if grown == "V" { names.phonology.vowels } else { names.phonology.consonants }
        sounds.push(sound)
      }

      for dependent in dependents { dependent.check_unaffected(names.phonology, grown) }
    }
    ("class", [name, "=", _, ..]) => {
      check_new_name(names, name)
      sounds = names.expand(rest[2..])
      if sounds.is_empty() { fail Mistake("'{name}' has no sounds") }
      names.classes[name] = sounds
      dependents.push(:class(name, rest[2..].map(member => "{member}")))
    }
    ("onsets", [_, ..]) => for spelling in rest {
      cluster = names.phonology.read_onset(spelling)
      names.phonology.onsets.push(cluster)
      dependents.push(:onset(spelling, cluster))
    }
    ("language", [name]) => {
      if names.phonology.vowels.is_empty() or names.phonology.consonants.is_empty() {
        fail Mistake("vowels and consonants have to be declared before the language")
      }

      return History.new(names.phonology, name)
    }
    else => {
      if is_declaration(keyword) or usage(keyword) is none { fail misshapen(keyword) }
      fail Mistake("'{keyword}' has to come after the language's line")
    }
  }

  none
}

fn find_dialect(history: History, name: Str) -> Size {
  history.find(name) else fail Mistake("there's no dialect named '{name}' yet")
}

// Reads a line of the second part.
fn record(edit history: History, names: Notation, keyword: Str, rest: [Str]) {
  if is_declaration(keyword) {
    fail Mistake("'{keyword}' can't come after the language's line")
  }

  if keyword is "change" | "borrow" | "split" and history.century is none {
    fail Mistake("'{keyword}' has to come after a century's line")
  }

  match (keyword, rest) {
    ("word", [spelling, _, ..]) => {
      if history.century is not none {
        fail Mistake("after the first century's line, use 'borrow'")
      }

      sounds = names.phonology.read_word(spelling)
      history.add_word(0, rest[1..].join(" "), sounds)
    }
    ("century", [number]) => {
      century = number.to_int() else fail misshapen(keyword)
      if not history.begin_century(century) {
        fail Mistake("each century has to be later than the one before")
      }
    }
    ("change", [dialect, _, ..]) => {
      text = rest[1..].join(" ")
      (name, some(rule)) = text.cut(':') else fail misshapen(keyword)
      if name.is_blank() { fail misshapen(keyword) }
      century = history.century else panic("a century has begun")
      change = names.read_change(name.trim(), dialect, century, rule)
      history.add_change(find_dialect(history, dialect), change)
    }
    ("borrow", [dialect, spelling, _, ..]) => {
      sounds = names.phonology.read_word(spelling)
      history.add_word(find_dialect(history, dialect), rest[2..].join(" "), sounds)
    }
    ("split", [name, "from", parent]) => {
      if history.find(name) is not none { fail Mistake("there's already a dialect named '{name}'") }
      history.split(find_dialect(history, parent), name)
    }
    else => fail misshapen(keyword)
  }
}

pub fn read(text: Str) -> History {
  var names = Notation { phonology: Phonology {} }, started: History? = none
  var dependents = List<Dependent>()
  lines = text.lines()  // This drops one byte-order mark, as the old module does.
  for index, line in lines {
    {
      if line.char_list().any(char => char != '\t' and char.is_unsafe_to_print()) {
        fail Mistake("the line has a control character in it")
      }

      words = unicode.words(line)
      keyword = words.first() else continue
      if keyword.starts_with("#") { continue }
      if keyword.starts_with("\u{feff}") {
        fail Mistake("the line begins with a stray byte-order mark")
      }

      if edit started is some(history) {
        record(edit history, names, keyword, words[1..])
      } else {
        started = declare(edit names, edit dependents, keyword, words[1..])
      }
    } catch e {
      fail BadHistory { line: index + 1, message: e.message }
    }
  }

  started else fail BadHistory { line: lines.size + 1, message: "the file ends with no language" }
}
