fn sample() -> Phonology {
  Phonology {
    vowels: ["a", "aː", "i"],
    consonants: ["p", "t", "th", "h", "r", "s"],
    onsets: [["t", "r"], ["s", "t", "r"]],
  }
}

fn divided(spelling: Str) -> Text {
  phonology = sample()
  sounds = phonology.read(spelling) else panic("the test's word can be read")
  phonology.spell(phonology.divider().divide(sounds))
}

expect sample().read("thaːt-ha") == ["th", "aː", "t", "h", "a"]

test "a spelling has to be made of sounds" {
  expect sample().read(each("", "pox", "-pa", "pa-", "p--a", "ːa")) is none
}

test "Python divides words into syllables" {
  expect divided("patra") == "pa.tra"
  expect divided("apstrapta") == "ap.strap.ta"
  expect divided("aːia") == "aː.i.a"
  expect divided("pst") == "pst"
}

test "sounds that look like another sound are kept apart" {
  expect divided("thapa") == "tha.pa"
  expect divided("t-hapa") == "t-h-a.pa"
  expect divided("at-ha") == "at.ha"
}

test "a word with no sounds left is still shown" {
  expect sample().spell(sample().divider().divide([])) == "∅"
}

type Letter = a | i | t | h | th | r

test "a spelling reads back as the same sounds" (first: Letter, rest: List<Letter>) {
  phonology = sample()
  sounds: List<Text> = ([first] + rest).map(letter => "{letter.name}")
  spelling = phonology.spell(phonology.divider().divide(sounds))
  expect phonology.read(spelling.replace(".", "-")) == sounds
}
