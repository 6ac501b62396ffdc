// The sounds that a history declares, and how words are spelled with them.
import ./syllables { Divider, Form }

pub data Phonology {
  vowels: List<Text> = [],
  consonants: List<Text> = [],
  onsets: List<List<Text>> = [],  // The clusters that can begin a syllable.
}

pub fn Phonology.has(self, sound: Str) -> Bool { @vowels.has(sound) or @consonants.has(sound) }

pub fn Phonology.divider(self) -> Divider { Divider.new(@vowels, @onsets) }

fn Phonology.longest_sound_size(self, spelling: Str) -> Size {
  var longest: Size = 0
  for sounds in [@vowels[..], @consonants[..]] {
    for sound in sounds {
      if sound.size > longest and spelling.starts_with(sound) { longest = sound.size }
    }
  }

  longest
}

// Cuts a spelling into sounds, taking the longest that fits each time. A hyphen keeps two sounds
// apart. Returns none if some part isn't a sound.
pub fn Phonology.read(self, spelling: Str) -> List<Text>? {
  var sounds = List<Text>()
  for piece in spelling.split('-') {
    var rest = piece
    loop {
      size = @longest_sound_size(rest)
      if size == 0 { return none }
      sounds.push(rest[..size])
      rest = rest[size..]
      if rest.is_empty() { break }
    }
  }

  sounds
}

// Puts dots between the syllables. A syllable that would be misread, as t and h would be for th,
// gets hyphens, so that two different forms never look the same.
pub fn Phonology.spell(self, form: Form) -> Text {
  if form.sounds.is_empty() { return "∅" }

  form.syllables()
    .map(sounds => {
      plain = sounds.join("")
      if @read(plain) is some(read_back) and read_back == sounds { plain } else { sounds.join("-") }
    })
    .join(".")
}
