// Syllable division, which is kept from the old module. syllables.py answers the port.

// A handle to the vowels and onsets, so that they cross to Python only once.
pub foreign type Divider

pub port Syllables {
  Divider.new(vowels: [Text], onsets: [List<Text>]) readonly -> Divider

  // Returns the positions at which the second and later syllables begin.
  Divider.breaks(self, sounds: [Text]) readonly -> List<Size>
    guarded claim result.is_sorted() and result.all(at => 0 < at < sounds.size)
}

// A word as it's pronounced at one time. Only this module can edit one, so its breaks can't be left
// over from before a rewrite. They're none from a rewrite until the word is divided again.
pub type Form { pub readonly sounds: List<Text>, breaks: List<Size>? }
  claim if @breaks is some(breaks) {
    every at in breaks { 0 < at < @sounds.size }
  }

pub spec fn Form.is_divided(self) -> Bool { @breaks is not none }

pub spec fn Form.has_break(self, gap: Int) -> Bool {
  @breaks is some(breaks) and any at in breaks { at == gap }
}

// Whether these are the breaks that Python has just given for these very sounds.
spec fn Form.is_as_python_said(self) -> Bool {
  last Divider.breaks(_, asked) returned answer and asked == @sounds and @breaks == answer
}

pub fn Divider.divide(self, take sounds: List<Text>) -> Form {
  claim result.sounds == old sounds
  claim result.is_divided() and result.is_as_python_said()

  breaks = @breaks(sounds)
  Form { sounds, breaks }
}

// Dividing reads the whole word, so it's left until something needs the syllables.
pub fn Form.replace(edit self, start: Size, end: Size, take sounds: List<Text>) {
  require start <= end <= @sounds.size
  claim @sounds == (old @sounds)[..start] + old sounds + (old @sounds)[end..]
  claim not @is_divided()

  @sounds.replace_range(start, end, sounds)
  @breaks = none
}

pub fn Form.ensure_divided(edit self, divider: Divider) {
  claim @is_divided() and @sounds == old @sounds
  claim if (old self).is_divided() { self == old self } else { @is_as_python_said() }

  if @breaks is none { @breaks = divider.breaks(@sounds) }
}

fn Form.known_breaks(self) -> [Size] { @breaks else panic("the form has been divided") }

// Gap 0 is before the first sound, and the last gap is after the last sound.
pub fn Form.starts_syllable(self, gap: Size) -> Bool {
  gap < @sounds.size and (gap == 0 or @known_breaks().has(gap))
}

pub fn Form.ends_syllable(self, gap: Size) -> Bool {
  gap > 0 and (gap == @sounds.size or @known_breaks().has(gap))
}

pub fn Form.syllables(self) -> List<[Text]> {
  var syllables = List<[Text]>(), start = 0
  for end in @known_breaks() {
    syllables.push(@sounds[start..end])
    start = end
  }

  if not @sounds.is_empty() { syllables.push(@sounds[start..]) }
  syllables
}
