// A small language that the tests share.
import ./change { Change }
import ./notation { Notation }
import ./phonology { Phonology }
import ./syllables { Form }

pub fn phonology() -> Phonology {
  Phonology {
    vowels: ["a", "e", "i"],
    consonants: ["p", "t", "k", "b", "d", "g", "s", "r"],
    onsets: [["t", "r"]],
  }
}

// The change is named by its notation.
pub fn change(text: Str) -> Change { Notation { phonology: phonology() }.read_change(text, text) }

pub fn form(spelling: Str) -> Form {
  sounds = phonology().read(spelling) else panic("the test's word can be read")
  phonology().divider().divide(sounds)
}
