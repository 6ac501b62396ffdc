// Why copying the word from one chosen site to the next fills each cell as it should.
part of simultaneous

proof fn untouched_cells(sounds: [Text], choices: [Choice], from: Int, to: Int) {
  require 0 <= from <= to <= 2 * sounds.size + 1
  require every choice in choices { choice.end_cell() <= from or to <= choice.first_cell() }
  decreases to - from
  claim cells_up_to(sounds, choices, to)
    == cells_up_to(sounds, choices, from) + sounds[from / 2..to / 2]

  if from < to { untouched_cells(sounds, choices, from, to - 1) }
}

proof fn rewritten_cells(sounds: [Text], choices: [Choice], choice: Choice, to: Int) {
  require are_apart(choices), choices.has(choice), choice.first_cell() < to <= choice.end_cell()
  decreases to
  claim cells_up_to(sounds, choices, to)
    == cells_up_to(sounds, choices, choice.first_cell()) + choice.site.replacement

  if to - 1 > choice.first_cell() { rewritten_cells(sounds, choices, choice, to - 1) }
}
