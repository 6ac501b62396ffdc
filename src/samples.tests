// A small language that the tests share.
import ./change { Change }
import ./notation { Notation }
import ./phonology { Phonology }
import ./syllables { Form }

pub fn phonology() -> Phonology {
  Phonology {
    vowels: ["a", "e", "i"],
    consonants: ["p", "t", "k", "b", "d", "g", "s", "r"],
    onsets: [["t", "r"]],
  }
}

// The change is named by its notation.
pub fn change(text: Str, century: Int = 1, dialect: Str = "Old") -> Change {
  Notation { phonology: phonology() }.read_change(text, dialect, century, text)
}

// The changes are in one century, until a blank begins the next.
pub fn dated(rules: [Str]) -> List<Change> {
  var changes = List<Change>(), century = 1
  for rule in rules {
    if rule.is_empty() { century += 1 } else { changes.push(change(rule, century)) }
  }

  changes
}

pub fn form(spelling: Str) -> Form {
  sounds = phonology().read(spelling) else panic("the test's word can be read")
  phonology().divider().divide(sounds)
}

// The same sounds, as the top of a history file.
pub const declarations = "vowels a e i\nconsonants p t k b d g s r\nonsets tr\nlanguage Old\n"

// Generated changes and words use few sounds, so that they often meet.
pub type Letter = a | e | t | r

pub table Rewrite | text: Str {
  raise           | "a > e"
  lower           | "V > a"
  exchange        | `{a e} > {e a}`
  harden          | "r > t"
  vocalize        | "C > a"
  drop_vowel      | "V > 0"
  drop_consonant  | "C > 0"
  drop_pair       | "C V > 0"
  add_vowel       | "0 > e"
  add_consonant   | "0 > t"
  add_syllable    | "0 > r a"
  double          | "a > a a"
  break_up        | "t > r e t"
  merge           | "V V > e"
  simplify        | "C C > t"
  reorder         | "t r > r t"
}

pub table Neighbor | text: Str {
  anything         | ""
  vowel            | "V"
  consonant        | "C"
  e                | "e"
  t                | "t"
  word_edge        | "#"
  syllable_edge    | "."
  open_syllable    | "V . C"
}

pub data Rule { rewrite: Rewrite, before: Neighbor, after: Neighbor }

pub fn Rule.text(self) -> Text { "{@rewrite.text} / {@before.text} _ {@after.text}" }

// These are short because each change can double a word's length.
pub type Rules = List<Rule> where it.size <= 5
pub type Word = List<Letter> where 1 <= it.size <= 8

pub fn spelling(word: Word) -> Text { word.map(letter => letter.name).join("") }

// Every spelling of up to five characters, from a few letters, the hyphen and the signs.
pub fn short_spellings() -> List<Text> {
  var spellings = List<Text>(), longest: List<Text> = [""]
  for _ in 0..5 {
    longest = longest.flat_map(start => "ath-*.ˈˌ".char_list().map(char => "{start}{char}"))
    spellings.extend(longest)
  }

  spellings
}

pub table Name | text: Str {
  original     | "Old"
  north        | "North"
  south        | "South"
}

pub type Event = next_century | change(Name, Rule) | borrow(Name, Word) | split(Name, Name)

// This is short for the same reason as Rules.
pub type Events = List<Event> where it.size <= 12

// Lets a test follow words of any length.
pub const no_limit = Int.max_value()

// Writes a history file. It leaves out a split that can't happen, and any other event in a dialect
// that doesn't exist yet happens in the original language.
pub fn history(events: [Event]) -> Text {
  var text = "{declarations}word atreta sun\nword taart moon\ncentury 1\n"
  var century = 1, dialects: List<Name> = [:original]
  for event in events {
    match event {
      :next_century => {
        century += 1
        text.add("century {century}\n")
      }
      :change(name, rule) => {
        text.add("change {existing(name, dialects)} {rule.rewrite.name}: {rule.text()}\n")
      }
      :borrow(name, word) => text.add("borrow {existing(name, dialects)} {spelling(word)} loan\n")
      :split(name, parent) => if not dialects.has(name) {
        text.add("split {name.text} from {existing(parent, dialects)}\n")
        dialects.push(name)
      }
    }
  }

  text
}

fn existing(name: Name, dialects: [Name]) -> Text {
  if dialects.has(name) { name.text } else { Name.original.text }
}
