import ./samples

fn sample() -> Phonology {
  Phonology {
    vowels: ["a", "aː", "i"],
    consonants: ["p", "t", "th", "h", "r", "s"],
    onsets: [["t", "r"], ["s", "t", "r"]],
  }
}

fn divided(spelling: Str) -> Text {
  phonology = sample()
  sounds = phonology.read(spelling) else panic("the test's word can be read")
  phonology.spell(phonology.divider().divide(sounds))
}

// Whether a word is made of the declared sounds, leaving aside any stress that it would lose.
pub fn is_made_of_sounds(phonology: Phonology, spelling: Str) -> Bool {
  phonology.read_without_signs(spelling) is not none
}

expect sample().read("thaːt-ha") == ["th", "aː", "t", "h", "a"]

test "a spelling has to be made of sounds" {
  expect sample().read(each("", "pox", "-pa", "pa-", "p--a", "ːa")) is none
}

test "Python divides words into syllables" {
  expect divided("patra") == "pa.tra"
  expect divided("apstrapta") == "ap.strap.ta"
  expect divided("aːia") == "aː.i.a"
  expect divided("pst") == "pst"
}

test "sounds that look like another sound are kept apart" {
  expect divided("thapa") == "tha.pa"
  expect divided("t-hapa") == "t-h-a.pa"
  expect divided("at-ha") == "at.ha"
}

test "a word with no sounds left is still shown" {
  expect sample().spell(sample().divider().divide([])) == "∅"
}

type Letter = a | i | t | h | th | r

test "a spelling reads back as the same sounds" (first: Letter, rest: List<Letter>) {
  phonology = sample()
  sounds: List<Text> = ([first] + rest).map(letter => "{letter.name}")
  spelling = phonology.spell(phonology.divider().divide(sounds))
  expect phonology.read(spelling.replace(".", "-")) == sounds
  expect phonology.read_word(spelling) == sounds
}

test "a word's signs are ignored" {
  expect sample().read_word(each("*ˈpa.ti", "ˌpatˈi", ".pa..tiˈˌ", "*pati", "pa-ˈti", "pa.-ti"))
    == ["p", "a", "t", "i"]
}

test "signs alone aren't a word" {
  expect sample().read_without_signs(each("", "*", ".", "ˈ", "ˌ", "*ˈ.")) is none
}

test "signs don't excuse an undeclared sound, a stray hyphen or a later star" {
  expect sample().read_without_signs(each("*ˈpo", "'pa", "pa.∅")) is none
  expect sample().read_without_signs(each("*-pa", ".-pa", "pa-ˈ", "pa-.-ti")) is none
  expect sample().read_without_signs(each("**pa", "ˈ*pa", "pa-*ti", "pa.*ti", "pa*")) is none
}

test "with one letter to a sound, a spelling reads as if it had been cleaned by hand" {
  phonology = Phonology { vowels: ["a"], consonants: ["t"] }
  for spelling in samples.short_spellings() {
    cleaned = spelling.trim_prefix("*").replace(".", "").replace("ˈ", "").replace("ˌ", "")
    expect phonology.read_without_signs(spelling) == phonology.read(cleaned)
  }
}

test "no sound reaches across a sign" {
  sign = each(".", "ˈ", "ˌ")
  expect sample().read_without_signs("at{sign}ha") == ["a", "t", "h", "a"]
  expect sample().read_without_signs("pa{sign}ː") is none
}

test "a declared sound keeps what looks like a sign" {
  phonology = Phonology { vowels: ["a", "ˈa"], consonants: ["k", "k*", "h", "*h", "ˌ"] }
  expect phonology.read_without_signs("*hˈak*a") == ["*h", "ˈa", "k*", "a"]
  expect phonology.read_without_signs("*ˈka.ˈa") == ["k", "a", "ˈa"]
  expect phonology.read_without_signs("**haˌ") == ["*h", "a", "ˌ"]
}
