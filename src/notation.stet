// Reads the notation of a sound change, as in "{p t k} > {b d g} / V _ V".
import ./change { Change, Context, Output }
import ./phonology { Phonology }

pub data Mistake { message: Text }

// The names that a change can use.
pub data Notation { phonology: Phonology, classes: Map<Text, List<Text>> = Map() }

pub const punctuation = "#.\{}>/_"

pub fn is_nothing(token: Str) -> Bool { token == "0" or token == "∅" }

pub fn Notation.class(self, name: Str) -> [Text]? {
  from self

  if name == "V" { return @phonology.vowels[..] }
  if name == "C" { return @phonology.consonants[..] }
  (try @classes.get(name))[..]
}

// Returns the sounds that a row of sounds and classes stands for, in order.
pub fn Notation.expand(self, names: [Str]) -> List<Text> {
  var sounds = List<Text>()
  for name in names {
    if @phonology.has(name) {
      sounds.push(name)
    } else {
      sounds.extend(@class(name) else fail Mistake { message: "'{name}' isn't a sound or a class" })
    }
  }

  sounds
}

fn spaced_out(text: Str) -> Text {
  var spaced = ""
  for char in text.chars {
    if punctuation.contains("{char}") { spaced.add(" {char} ") } else { spaced.push_char(char) }
  }

  spaced
}

// An edge before the _ is where a word or a syllable starts, and one after it is where one ends.
type Side = before | after

fn Notation.read_contexts(self, text: Str, side: Side) -> List<Context> {
  spaced = spaced_out(text)
  tokens = spaced.words().list()
  var contexts = List<Context>(), at = 0
  while at < tokens.size {
    match tokens[at] {
      "#" => contexts.push(if side == :before { :word_start } else { :word_end })
      "." => contexts.push(if side == :before { :syllable_start } else { :syllable_end })
      "\{" => {
        size = tokens[at + 1..].find("}") else fail Mistake { message: "a \{ isn't closed" }
        if size == 0 {
          fail Mistake { message: "there are no sounds between \{ and }" }
        }

        contexts.push(:one_of(@expand(tokens[at + 1..at + 1 + size])))
        at += size + 1
      }
      else => contexts.push(:one_of(@expand([tokens[at]])))
    }

    at += 1
  }

  contexts
}

// Reads one side of the arrow.
fn Notation.read_sounds(self, text: Str) -> List<List<Text>> {
  if is_nothing(text.trim()) { return [] }
  if text.is_blank() {
    fail Mistake { message: "a side of > is empty; write 0 for nothing" }
  }

  @read_contexts(text, :before).map(context => {
    :one_of(sounds) = context else fail Mistake { message: "# and . can only come after the /" }
    sounds
  })
}

fn output(sounds: [Text], target: [Text]?) -> Output {
  if sounds is [only] { return :sound(only) }
  if target is not some(partners) or partners.size != sounds.size {
    fail Mistake { message: "a class after > needs one of its size at the same position before >" }
  }

  var pairs = Map<Text, Text>()
  for at, partner in partners {
    if pairs.get_or_insert(partner, sounds[at]) != sounds[at] {
      fail Mistake { message: "'{partner}' would become two different sounds" }
    }
  }

  :paired(pairs)
}

pub fn Notation.read_change(self, name: Str, century: Int, text: Str) -> Change {
  (rewrite, environment) = text.cut('/')
  (left, some(right)) = rewrite.cut('>') else fail Mistake { message: "a change needs a >" }
  (before, some(after)) = (environment else "_").cut('_')
    else fail Mistake { message: "an environment needs a _" }

  target = @read_sounds(left)
  var outputs = List<Output>()
  for at, sounds in @read_sounds(right) {
    outputs.push(output(sounds, target.get(at).map(t => t[..])))
  }

  if target.is_empty() and outputs.is_empty() { fail Mistake { message: "0 > 0 changes nothing" } }

  Change {
    name,
    century,
    target,
    outputs,
    before: @read_contexts(before, :before),
    after: @read_contexts(after, :after),
  }
}
