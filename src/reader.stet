// Reads a history file. README.md describes its lines.
import unicode
import ./declarations { Declarations }
import ./history { History }
import ./mistake { Mistake }
import ./notation { Notation }

pub data BadHistory { line: Int, message: Text }

table usage(keyword: Str) -> Str? {
  "vowels"     => "vowels SOUND..."
  "consonants" => "consonants SOUND..."
  "class"      => "class NAME = SOUND..."
  "onsets"     => "onsets CLUSTER..."
  "language"   => "language NAME"
  "word"       => "word SPELLING GLOSS"
  "century"    => "century NUMBER"
  "change"     => "change DIALECT NAME: RULE"
  "borrow"     => "borrow DIALECT SPELLING GLOSS"
  "split"      => "split DIALECT from DIALECT"
  else         => none
}

fn misshapen(keyword: Str) -> Mistake {
  Mistake(
    if usage(keyword) is some(shape) {
      "expected: {shape}"
    } else {
      "no line begins with '{keyword}'"
    }
  )
}

fn is_declaration(keyword: Str) -> Bool {
  keyword is "vowels" | "consonants" | "class" | "onsets" | "language"
}

// Reads a line of the first part. That ends with the language's line, which starts the history.
fn declare(edit declared: Declarations, keyword: Str, rest: [Str]) -> History? {
  match (keyword, rest) {
    ("vowels", [_, ..]) => declared.add_sounds(:vowel, rest)
    ("consonants", [_, ..]) => declared.add_sounds(:consonant, rest)
    ("class", [name, "=", _, ..]) => declared.add_class(name, rest[2..])
    ("onsets", [_, ..]) => for spelling in rest { declared.add_onset(spelling) }
    ("language", [name]) => return declared.start_history(name)
    else => {
      if is_declaration(keyword) or usage(keyword) is none { fail misshapen(keyword) }
      fail Mistake("'{keyword}' has to come after the language's line")
    }
  }

  none
}

fn find_dialect(history: History, name: Str) -> Size {
  history.find(name) else fail Mistake("there's no dialect named '{name}' yet")
}

// Reads a line of the second part.
fn record(edit history: History, names: Notation, keyword: Str, rest: [Str]) {
  if is_declaration(keyword) {
    fail Mistake("'{keyword}' can't come after the language's line")
  }

  if keyword is "change" | "borrow" | "split" and history.century is none {
    fail Mistake("'{keyword}' has to come after a century's line")
  }

  match (keyword, rest) {
    ("word", [spelling, _, ..]) => {
      if history.century is not none {
        fail Mistake("after the first century's line, use 'borrow'")
      }

      sounds = names.phonology.read_word(spelling)
      history.add_word(0, rest[1..].join(" "), sounds)
    }
    ("century", [number]) => {
      century = number.to_int() else fail misshapen(keyword)
      if not history.begin_century(century) {
        fail Mistake("each century has to be later than the one before")
      }
    }
    ("change", [dialect, _, ..]) => {
      text = rest[1..].join(" ")
      (name, some(rule)) = text.cut(':') else fail misshapen(keyword)
      if name.is_blank() { fail misshapen(keyword) }
      century = history.century else panic("a century has begun")
      change = names.read_change(name.trim(), dialect, century, rule)
      history.add_change(find_dialect(history, dialect), change)
    }
    ("borrow", [dialect, spelling, _, ..]) => {
      sounds = names.phonology.read_word(spelling)
      history.add_word(find_dialect(history, dialect), rest[2..].join(" "), sounds)
    }
    ("split", [name, "from", parent]) => {
      if history.find(name) is not none { fail Mistake("there's already a dialect named '{name}'") }
      history.split(find_dialect(history, parent), name)
    }
    else => fail misshapen(keyword)
  }
}

pub fn read(text: Str) -> History {
  var declared = Declarations(), started: History? = none
  lines = text.lines()  // This drops one byte-order mark, as the old module does.
  for index, line in lines {
    {
      if line.char_list().any(char => char != '\t' and char.is_unsafe_to_print()) {
        fail Mistake("the line has a control character in it")
      }

      words = unicode.words(line)
      keyword = words.first() else continue
      if keyword.starts_with("#") { continue }
      if keyword.starts_with("\u{feff}") {
        fail Mistake("the line begins with a stray byte-order mark")
      }

      if edit started is some(history) {
        record(edit history, declared.names, keyword, words[1..])
      } else {
        started = declare(edit declared, keyword, words[1..])
      }
    } catch e {
      fail BadHistory { line: index + 1, message: e.message }
    }
  }

  started else fail BadHistory { line: lines.size + 1, message: "the file ends with no language" }
}
