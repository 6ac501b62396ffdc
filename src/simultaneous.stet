// Applies changes all at once, so that each sees only the form that the word started with.
part proofs/simultaneous

import ./change { Change, Site }
import ./syllables { Form }

// `change` is a position in the list that was applied.
pub data Choice { change: Size, site: Site }

spec fn are_apart(choices: [Choice]) -> Bool {
  every i in 0..choices.size {
    every j in 0..i {
      not choices[j].site.meets(choices[i].site.start, choices[i].site.end)
    }
  }
}

// Whether a change's site was chosen, or else lost to one that overlaps it and outranks it. The
// earlier change wins, and then the site that's further left.
spec fn is_settled(choices: [Choice], change: Int, start: Int, end: Int) -> Bool {
  any choice in choices {
    choice.site.meets(start, end)
      and (choice.change < change or (choice.change == change and choice.site.start <= start))
  }
}

// The whole rule for choosing. No two rewrites overlap, each is one that its change would make in
// the starting form, and a site is passed over only for one that overlaps it and outranks it.
pub spec fn are_chosen(changes: [Change], start: Form, choices: [Choice]) -> Bool {
  are_apart(choices)
    and every choice in choices {
      choice.change < changes.size and changes[choice.change].has_site(start, choice.site)
    }
    and every index, change in changes {
      every at in 0..start.sounds.size + 1 {
        if change.applies_at(start, at) { is_settled(choices, index, at, at + change.target.size) }
      }
    }
}

pub fn choose(changes: [Change], start: Form) -> List<Choice> {
  claim are_chosen(changes, start, result)

  // This guards against the harm in its own words, in case the rule on overlaps is wrong: no sound
  // is rewritten twice, and no gap is filled twice.
  claim every i in 0..result.size {
    every j in 0..i {
      one = result[j].site
      other = result[i].site

      (one.start != other.start or one.end != other.end)
        and every sound in one.start..one.end { sound < other.start or other.end <= sound }
    }
  }

  var chosen = List<Choice>()
  for index, change in changes {
    sites = change.sites(start)
    for at, site in sites {
      invariant every choice in chosen {
        choice.change <= index and changes[choice.change].has_site(start, choice.site)
      }

      invariant every choice in chosen {
        choice.change < index or every later in sites[at..] { choice.site.start < later.start }
      }

      invariant every other in sites[..at] { is_settled(chosen, index, other.start, other.end) }

      if not chosen.any(earlier => earlier.site.overlaps(site)) {
        chosen.push(Choice { change: index, site })
      }
    }
  }

  chosen
}

// To say what a word becomes, it's laid out as a row of cells. The even ones are its gaps, and the
// odd ones are its sounds. An insertion covers its gap, and any other rewrite covers its sounds and
// the gaps between them.
spec fn Choice.first_cell(self) -> Int {
  if @site.start == @site.end { 2 * @site.start } else { 2 * @site.start + 1 }
}

spec fn Choice.end_cell(self) -> Int {
  if @site.start == @site.end { 2 * @site.end + 1 } else { 2 * @site.end }
}

spec fn Choice.covers(self, cell: Int) -> Bool { @first_cell() <= cell < @end_cell() }

// A rewrite puts its replacement in its first cell, and empties the rest. Any other cell is kept.
spec fn in_cell(sounds: [Text], choices: [Choice], cell: Int) -> [Text] {
  if choices.first_where(other => other.covers(cell)) is some(choice) {
    return if cell == choice.first_cell() { choice.site.replacement } else { [] }
  }

  if cell % 2 == 1 and sounds.get(cell / 2) is some(sound) { [sound] } else { [] }
}

spec fn cells_up_to(sounds: [Text], choices: [Choice], end: Int) -> [Text] {
  if end <= 0 {
    []
  } else {
    cells_up_to(sounds, choices, end - 1) + in_cell(sounds, choices, end - 1)
  }
}

pub spec fn with_rewrites(sounds: [Text], choices: [Choice]) -> [Text] {
  claim if choices.is_empty() { result == sounds } by {
    untouched_cells(sounds, choices, 0, 2 * sounds.size + 1)
  }

  cells_up_to(sounds, choices, 2 * sounds.size + 1)
}

// Whether these changes leave the word with more than `limit` sounds.
pub spec fn outgrows(changes: [Change], start: Form, limit: Int) -> Bool {
  any choices: List<Choice> {
    are_chosen(changes, start, choices) and with_rewrites(start.sounds, choices).size > limit
  }
}

// Makes the rewrites that `choose` gave for this form.
pub fn rewrite(start: Form, choices: [Choice]) -> List<Text> {
  proved require are_apart(choices)
  proved require every choice in choices { choice.site.end <= start.sounds.size }

  // Each rewrite is made once, in its own place, and the other sounds are kept in their order.
  claim result == with_rewrites(start.sounds, choices)

  in_order = choices.sorted_by(choice => (choice.site.start, choice.site.end))

  // Sorting by the end too puts an insertion before a rewrite that starts at its gap.
  prove every j in 0..in_order.size {
    every i in 0..j { in_order[i].end_cell() <= in_order[j].first_cell() }
  }

  var sounds = List<Text>(), done = 0
  spec var cell = 0
  for at, choice in in_order {
    invariant 0 <= cell <= 2 * start.sounds.size + 1 and done == cell / 2
    invariant every earlier in in_order[..at] { earlier.end_cell() <= cell }
    invariant sounds == cells_up_to(start.sounds, choices, cell)

    proof untouched_cells(start.sounds, choices, cell, choice.first_cell())
    proof rewritten_cells(start.sounds, choices, choice, choice.end_cell())
    sounds.extend(start.sounds[done..choice.site.start])
    sounds.extend(choice.site.replacement)
    done = choice.site.end
    spec cell = choice.end_cell()
  }

  proof untouched_cells(start.sounds, choices, cell, 2 * start.sounds.size + 1)
  sounds.extend(start.sounds[done..])
  sounds
}
