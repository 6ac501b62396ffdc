// The sounds that a history declares, and how words are spelled with them.
import ./mistake { Mistake }
import ./syllables { Divider, Form }

const stress_signs: List<Text> = ["ˈ", "ˌ"]  // For primary and secondary stress.
const syllable_signs: List<Text> = stress_signs + ["."]

pub data Phonology {
  vowels: List<Text> = [],
  consonants: List<Text> = [],
  onsets: List<List<Text>> = [],  // The clusters that can begin a syllable.
}

pub fn Phonology.has(self, sound: Str) -> Bool { @vowels.has(sound) or @consonants.has(sound) }

pub fn Phonology.divider(self) -> Divider { Divider.new(@vowels, @onsets) }

fn Phonology.longest_sound_size(self, spelling: Str) -> Size {
  claim result == 0 or (result <= spelling.size and @has(spelling[..result]))

  var longest: Size = 0
  for sounds in [@vowels[..], @consonants[..]] {
    for sound in sounds {
      if sound.size > longest and spelling.starts_with(sound) { longest = sound.size }
    }
  }

  longest
}

// Cuts a spelling into sounds, taking the longest that fits each time. Where none fits, it skips
// one of `signs`, as the old module does. So a sign keeps two sounds apart, like a hyphen. Returns
// none if some part is neither a sound nor a sign, or if a hyphen isn't between two sounds.
pub fn Phonology.read(self, spelling: Str, signs: [Text] = []) -> List<Text>? {
  claim if result is some(found) {
    found.size > 0 and every sound in found { @has(sound) }
  }

  var sounds = List<Text>()
  for piece in spelling.split('-') {
    count_before = sounds.size
    var rest = piece
    while not rest.is_empty() {
      size = @longest_sound_size(rest)
      if size > 0 {
        sounds.push(rest[..size])
        rest = rest[size..]
      } else {
        sign = try signs.first_where(sign => rest.starts_with(sign))
        rest = rest[sign.size..]
      }
    }

    if sounds.size == count_before { return none }
  }

  sounds
}

// Cuts a spelling as a dictionary prints it, such as *ˈlu.pe.
fn Phonology.read_without_signs(self, spelling: Str) -> List<Text>? {
  // A declared sound may itself begin with a star.
  begins_with_sound = @longest_sound_size(spelling) > 0
  @read(if begins_with_sound { spelling } else { spelling.trim_prefix("*") }, syllable_signs)
}

// Returns a stress sign that was dropped in reading `spelling` as `sounds`, though it's part of
// some declared sound's name.
fn Phonology.lost_stress(self, spelling: Str, sounds: [Text]) -> Text? {
  stress_signs.first_where(sign => {
    spelling.count(sign) > sounds.sum(sound => sound.count(sign))
      and [@vowels[..], @consonants[..]].any(names => names.any(name => name.contains(sign)))
  })
}

fn misspelled(spelling: Str) -> Mistake {
  Mistake("'{spelling}' isn't made of the declared sounds")
}

// Reads the spelling of a word or a loan, or fails with the reason that it's refused.
pub fn Phonology.read_word(self, spelling: Str) -> List<Text> {
  // A word is never empty, and has only declared sounds, so a sign can't become one.
  claim if succeeds {
    result.size > 0 and every sound in result { @has(sound) }
  }

  sounds = @read_without_signs(spelling) else fail misspelled(spelling)
  if @lost_stress(spelling, sounds) is some(sign) {
    reason = "this history writes stress as part of a sound"
    fail Mistake("'{spelling}' would lose a {sign}, but {reason}")
  }

  sounds
}

// The same for an onset, which takes no signs.
pub fn Phonology.read_onset(self, spelling: Str) -> List<Text> {
  cluster = @read(spelling) else fail misspelled(spelling)
  if cluster.any(sound => @vowels.has(sound)) {
    fail Mistake("the onset '{spelling}' has a vowel in it")
  }

  cluster
}

// Puts dots between the syllables. A syllable that would be misread, as t and h would be for th,
// gets hyphens, so that two different forms never look the same.
pub fn Phonology.spell(self, form: Form) -> Text {
  if form.sounds.is_empty() { return "∅" }

  form.syllables()
    .map(sounds => {
      plain = sounds.join("")
      if @read(plain) is some(read_back) and read_back == sounds { plain } else { sounds.join("-") }
    })
    .join(".")
}
