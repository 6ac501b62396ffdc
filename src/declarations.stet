// The first part of a history, which declares its sounds, classes and onsets.
import ./history { History }
import ./mistake { Mistake }
import ./notation { Notation, SoundKind }
import ./phonology { Phonology }

// A class or an onset, which was worked out from the sounds that were declared above it.
type Dependent = class(name: Text, members: List<Text>) | onset(spelling: Text, cluster: List<Text>)

// `phonology` has just had a line of sounds of the kind `added`.
fn Dependent.check_unaffected(self, phonology: Phonology, added: SoundKind) {
  advice = "declare the sounds above it"
  match self {
    :class(name, members) => if members.has(added.class) {
      fail Mistake("the class '{name}' has already used {added.class}; {advice}")
    }
    :onset(spelling, cluster) => if phonology.read(spelling) != cluster {
      fail Mistake("the onset '{spelling}' would be cut differently; {advice}")
    }
  }
}

// What has been declared so far.
pub type Declarations { pub readonly names: Notation, dependents: List<Dependent> }

pub fn Declarations.new() -> Declarations {
  Declarations { names: Notation { phonology: Phonology {} }, dependents: [] }
}

fn Declarations.check_new_name(self, name: Str) {
  if notation.is_nothing(name)
      or name.bytes.any(byte => byte == '-' or notation.punctuation.has(byte)) {
    fail Mistake("'{name}' can't name a sound or a class")
  }

  if @names.phonology.has(name) or @names.class(name) is not none {
    fail Mistake("'{name}' is already a sound or a class")
  }
}

pub fn Declarations.add_sounds(edit self, kind: SoundKind, sounds: [Str]) {
  for sound in sounds {
    @check_new_name(sound)
    match kind {
      :vowel => @names.phonology.vowels.push(sound)
      :consonant => @names.phonology.consonants.push(sound)
    }
  }

  for dependent in @dependents { dependent.check_unaffected(@names.phonology, kind) }
}

pub fn Declarations.add_class(edit self, name: Str, members: [Str]) {
  @check_new_name(name)
  sounds = @names.expand(members)
  if sounds.is_empty() { fail Mistake("'{name}' has no sounds") }
  @names.classes[name] = sounds
  @dependents.push(:class(name, members.map(member => "{member}")))
}

pub fn Declarations.add_onset(edit self, spelling: Str) {
  cluster = @names.phonology.read_onset(spelling)
  @names.phonology.onsets.push(cluster)
  @dependents.push(:onset(spelling, cluster))
}

pub fn Declarations.start_history(self, language: Str) -> History {
  if @names.phonology.vowels.is_empty() or @names.phonology.consonants.is_empty() {
    fail Mistake("vowels and consonants have to be declared before the language")
  }

  History.new(@names.phonology, language)
}
