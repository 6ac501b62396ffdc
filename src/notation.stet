// Reads the notation of a sound change, as in "{p t k} > {b d g} / V _ V".
import ./change { Change, Context, Output }
import ./phonology { Phonology }

pub data Mistake { message: Text }

// The names that a change can use.
pub data Notation { phonology: Phonology, classes: Map<Text, List<Text>> = Map() }

pub const punctuation = "#.\{}>/_"

pub fn is_nothing(token: Str) -> Bool { token == "0" or token == "∅" }

pub fn Notation.class(self, name: Str) -> [Text]? {
  from self

  if name == "V" { return @phonology.vowels[..] }
  if name == "C" { return @phonology.consonants[..] }
  (try @classes.get(name))[..]
}

// Returns the sounds that a row of sounds and classes stands for, in order.
pub fn Notation.expand(self, names: [Str]) -> List<Text> {
  var sounds = List<Text>()
  for name in names {
    if @phonology.has(name) {
      sounds.push(name)
    } else {
      sounds.extend(@class(name) else fail Mistake { message: "'{name}' isn't a sound or a class" })
    }
  }

  sounds
}

fn spaced_out(text: Str) -> Text {
  var spaced = ""
  for char in text.chars {
    if punctuation.contains("{char}") { spaced.add(" {char} ") } else { spaced.push_char(char) }
  }

  spaced
}

// An edge before the _ is where a word or a syllable starts, and one after it is where one ends.
type Side = before | after

// One part of a row. It has a name if it's a sound or a class that isn't inside braces.
data Item { context: Context, name: Text? = none }

fn Notation.read_items(self, text: Str, side: Side) -> List<Item> {
  spaced = spaced_out(text)
  tokens = spaced.words().list()
  var items = List<Item>(), at = 0
  while at < tokens.size {
    match tokens[at] {
      "#" => items.push(Item { context: if side == :before { :word_start } else { :word_end } })
      "." => {
        items.push(Item { context: if side == :before { :syllable_start } else { :syllable_end } })
      }
      "\{" => {
        size = tokens[at + 1..].find("}") else fail Mistake { message: "a \{ isn't closed" }
        if size == 0 {
          fail Mistake { message: "there are no sounds between \{ and }" }
        }

        items.push(Item { context: :one_of(@expand(tokens[at + 1..at + 1 + size])) })
        at += size + 1
      }
      else => items.push(Item { context: :one_of(@expand([tokens[at]])), name: tokens[at] })
    }

    at += 1
  }

  items
}

fn Notation.read_contexts(self, text: Str, side: Side) -> List<Context> {
  @read_items(text, side).map(item => item.context)
}

// An item of a target or a result, where there are no edges.
data Slot { sounds: List<Text>, name: Text? }

// Reads one side of the arrow.
fn Notation.read_slots(self, text: Str) -> List<Slot> {
  if is_nothing(text.trim()) { return [] }
  if text.is_blank() {
    fail Mistake { message: "a side of > is empty; write 0 for nothing" }
  }

  @read_items(text, :before).map(item => {
    :one_of(sounds) = item.context
      else fail Mistake { message: "# and . can only come after the /" }
    Slot { sounds, name: item.name }
  })
}

// The classes of two or more sounds that `one` names at some position where `other` doesn't.
fn unmatched_classes(one: [Slot], other: [Slot]) -> Set<Text> {
  var classes = Set<Text>()
  for at, slot in one {
    name = slot.name else continue
    if other.get(at)?.name != name and Set.of(slot.sounds).size >= 2 { classes.add(name) }
  }

  classes
}

// Such a class looks as if it moves its sound, as in "Liquid Stop > Stop Liquid", but it would pair
// by position. For a class of one sound, those come to the same thing.
fn moved_class(target: [Slot], written: [Slot]) -> Text? {
  departed = unmatched_classes(target, written)
  unmatched_classes(written, target).keys().first_where(class => departed.has(class))
}

fn output(sounds: [Text], target: [Text]?) -> Output {
  if sounds is [only] { return :sound(only) }
  if target is not some(partners) or partners.size != sounds.size {
    fail Mistake { message: "a class after > needs one of its size at the same position before >" }
  }

  var pairs = Map<Text, Text>()
  for at, partner in partners {
    if pairs.get_or_insert(partner, sounds[at]) != sounds[at] {
      fail Mistake { message: "'{partner}' would become two different sounds" }
    }
  }

  :paired(pairs)
}

pub fn Notation.read_change(self, name: Str, dialect: Str, century: Int, text: Str) -> Change {
  (rewrite, environment) = text.cut('/')
  (left, some(right)) = rewrite.cut('>') else fail Mistake { message: "a change needs a >" }
  (before, some(after)) = (environment else "_").cut('_')
    else fail Mistake { message: "an environment needs a _" }

  target = @read_slots(left)
  written = @read_slots(right)
  if moved_class(target, written) is some(class) {
    advice = "to ask for that pairing, put it in braces after the >, as \{{class}}"
    fail Mistake { message: "'{class}' changes place, but classes pair by position; {advice}" }
  }

  var outputs = List<Output>()
  for at, slot in written {
    outputs.push(output(slot.sounds, target.get(at).map(partner => partner.sounds[..])))
  }

  if target.is_empty() and outputs.is_empty() { fail Mistake { message: "0 > 0 changes nothing" } }

  Change {
    name,
    dialect,
    century,
    target: target.map(slot => slot.sounds),
    outputs,
    before: @read_contexts(before, :before),
    after: @read_contexts(after, :after),
  }
}
