// Reads the notation of a sound change, as in "{p t k} > {b d g} / V _ V".
import ./change { Change, Context, Output }
import ./mistake { Mistake }
import ./phonology { Phonology }

// The names that a change can use.
pub data Notation { phonology: Phonology, classes: Map<Text, List<Text>> = Map() }

pub const punctuation = "#.\{}>/_"

pub fn is_nothing(token: Str) -> Bool { token == "0" or token == "∅" }

// `class` is the one that has all the sounds of that kind.
pub table SoundKind | class: Str {
  vowel             | "V"
  consonant         | "C"
}

pub fn Notation.class(self, name: Str) -> [Text]? {
  from self

  if name == SoundKind.vowel.class { return @phonology.vowels[..] }
  if name == SoundKind.consonant.class { return @phonology.consonants[..] }
  (try @classes.get(name))[..]
}

// Returns the sounds that a row of sounds and classes stands for, in order.
pub fn Notation.expand(self, names: [Str]) -> List<Text> {
  var sounds = List<Text>()
  for name in names {
    if @phonology.has(name) {
      sounds.push(name)
    } else {
      sounds.extend(@class(name) else fail Mistake("'{name}' isn't a sound or a class"))
    }
  }

  sounds
}

fn spaced_out(text: Str) -> Text {
  var spaced = ""
  for char in text.chars {
    if punctuation.contains("{char}") { spaced.add(" {char} ") } else { spaced.push_char(char) }
  }

  spaced
}

// What a slot is known by, to tell whether it changes place.
type Name =
  | bare(Text)  // A sound or a class that isn't inside braces.
  | set(Text)   // The sounds between braces, with a space between each two.

// A sound, a class or a set, which stands for one sound of a word. A set that lists a class has no
// name.
data Slot { sounds: List<Text>, name: Name? }

// What a row is made of. Only an environment may have edges.
type Item = slot(Slot) | word_edge | syllable_edge

fn Notation.read_set(self, members: [Str]) -> Slot {
  if members.is_empty() { fail Mistake("there are no sounds between \{ and }") }

  lists_class = members.any(member => @class(member) is not none)
  Slot { sounds: @expand(members), name: if lists_class { none } else { :set(members.join(" ")) } }
}

fn Notation.read_items(self, text: Str) -> List<Item> {
  spaced = spaced_out(text)
  tokens = spaced.words().list()
  var items = List<Item>(), at = 0
  while at < tokens.size {
    match tokens[at] {
      "#" => items.push(:word_edge)
      "." => items.push(:syllable_edge)
      "\{" => {
        size = tokens[at + 1..].find("}") else fail Mistake("a \{ isn't closed")
        items.push(:slot(@read_set(tokens[at + 1..at + 1 + size])))
        at += size + 1
      }
      else => items.push(:slot(Slot { sounds: @expand([tokens[at]]), name: :bare(tokens[at]) }))
    }

    at += 1
  }

  items
}

// An edge before the _ is where a word or a syllable starts, and one after it is where one ends.
type Side = before | after

// Reads one side of the _.
fn Notation.read_contexts(self, text: Str, side: Side) -> List<Context> {
  @read_items(text).map(item => match item {
    :slot(slot) => Context.one_of(slot.sounds)
    :word_edge => if side == :before { :word_start } else { :word_end }
    :syllable_edge => if side == :before { :syllable_start } else { :syllable_end }
  })
}

// Reads one side of the arrow.
fn Notation.read_slots(self, text: Str) -> List<Slot> {
  if is_nothing(text.trim()) { return [] }
  if text.is_blank() { fail Mistake("a side of > is empty; write 0 for nothing") }

  @read_items(text).map(item => {
    :slot(slot) = item else fail Mistake("# and . can only come after the /")
    slot
  })
}

// The classes and sets of two or more sounds that `one` has at some position where `other` doesn't.
fn unmatched_names(one: [Slot], other: [Slot]) -> Set<Name> {
  var names = Set<Name>()
  for at, slot in one {
    name = slot.name else continue
    if other.get(at)?.name != name and Set.of(slot.sounds).size >= 2 { names.add(name) }
  }

  names
}

// A class or a set that changes place looks as if it moves its sound, as in
// "Liquid Stop > Stop Liquid", but it would pair by position. If it has only one sound, those come
// to the same thing.
fn check_nothing_moves(target: [Slot], written: [Slot]) {
  departed = unmatched_names(target, written)
  moved = unmatched_names(written, target).keys().filter(name => departed.has(name))
  reported = moved.first_where(name => name is :bare(_)) else moved.first() else return
  message = match reported {
    :bare(class) => {
      advice = "to ask for that pairing, put it in braces after the >, as \{{class}}"
      "'{class}' changes place, but classes pair by position; {advice}"
    }
    :set(sounds) => {
      "'\{{sounds}}' changes place, but sets pair by position; write the change sound by sound"
    }
  }

  fail Mistake(message)
}

fn output(sounds: [Text], target: [Text]?) -> Output {
  if sounds is [only] { return :sound(only) }
  if target is not some(partners) or partners.size != sounds.size {
    fail Mistake("a class after > needs one of its size at the same position before >")
  }

  var pairs = Map<Text, Text>()
  for at, partner in partners {
    if pairs.get_or_insert(partner, sounds[at]) != sounds[at] {
      fail Mistake("'{partner}' would become two different sounds")
    }
  }

  :paired(pairs)
}

pub fn Notation.read_change(self, name: Str, dialect: Str, century: Int, text: Str) -> Change {
  (rewrite, environment) = text.cut('/')
  (left, some(right)) = rewrite.cut('>') else fail Mistake("a change needs a >")
  (before, some(after)) =
    (environment else "_").cut('_') else fail Mistake("an environment needs a _")

  target = @read_slots(left)
  written = @read_slots(right)
  check_nothing_moves(target, written)

  var outputs = List<Output>()
  for at, slot in written {
    outputs.push(output(slot.sounds, target.get(at).map(partner => partner.sounds[..])))
  }

  if target.is_empty() and outputs.is_empty() { fail Mistake("0 > 0 changes nothing") }

  change = Change {
    name,
    dialect,
    century,
    target: target.map(slot => slot.sounds),
    outputs,
    before: @read_contexts(before, :before),
    after: @read_contexts(after, :after),
  }

  if change.looks_past_edge() {
    fail Mistake("the environment looks past a #, but a change sees only one word")
  }

  change
}
