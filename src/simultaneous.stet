// Applies changes all at once, so that each sees only the form that the word started with.
import ./change { Change, Site }
import ./syllables { Form }

// `change` is a position in the list that was applied.
pub data Choice { change: Size, site: Site }

spec fn are_apart(choices: [Choice]) -> Bool {
  every i in 0..choices.size {
    every j in 0..i {
      not choices[j].site.meets(choices[i].site.start, choices[i].site.end)
    }
  }
}

// Whether a change's site was chosen, or else lost to one that overlaps it and outranks it. The
// earlier change wins, and then the site that's further left.
spec fn is_settled(choices: [Choice], change: Int, start: Int, end: Int) -> Bool {
  any choice in choices {
    choice.site.meets(start, end)
      and (choice.change < change or (choice.change == change and choice.site.start <= start))
  }
}

// The whole rule for choosing.
pub spec fn are_chosen(changes: [Change], start: Form, choices: [Choice]) -> Bool {
  are_apart(choices)
    and every choice in choices {
      choice.change < changes.size and changes[choice.change].has_site(start, choice.site)
    }
    and every index, change in changes {
      every at in 0..start.sounds.size + 1 {
        if change.applies_at(start, at) { is_settled(choices, index, at, at + change.target.size) }
      }
    }
}

pub fn choose(changes: [Change], start: Form) -> List<Choice> {
  // No sound is rewritten twice, and no gap is filled twice.
  claim every i in 0..result.size {
    every j in 0..i { not result[j].site.overlaps(result[i].site) }
  }

  // Each rewrite is one that its change would make in the starting form.
  claim every choice in result { is_site(changes, start, choice) }

  // A site is passed over only for one that overlaps it and outranks it.
  claim every index, change in changes {
    every site in change.sites(start) { is_settled(result, index, site.start, site.end) }
  }

  // All three hold of the places where a change applies, whatever code finds those.
  claim are_chosen(changes, start, result)

  var chosen = List<Choice>()
  for index, change in changes {
    sites = change.sites(start)
    for at, site in sites {
      invariant every choice in chosen {
        choice.change <= index and is_site(changes, start, choice)
      }

      invariant every choice in chosen {
        choice.change < index or every later in sites[at..] { choice.site.start < later.start }
      }

      invariant every other in sites[..at] { is_settled(chosen, index, other.start, other.end) }

      if not chosen.any(earlier => earlier.site.overlaps(site)) {
        chosen.push(Choice { change: index, site })
      }
    }
  }

  chosen
}

spec fn is_site(changes: [Change], start: Form, choice: Choice) -> Bool {
  choice.change < changes.size
    and changes[choice.change].site_at(start, choice.site.start) == choice.site
}

// Makes the rewrites that `choose` gave for this form.
pub fn rewrite(start: Form, choices: [Choice]) -> List<Text> {
  var sounds = List<Text>(), done = 0
  for choice in choices.sorted_by(choice => (choice.site.start, choice.site.end)) {
    sounds.extend(start.sounds[done..choice.site.start])
    sounds.extend(choice.site.replacement)
    done = choice.site.end
  }

  sounds.extend(start.sounds[done..])
  sounds
}
