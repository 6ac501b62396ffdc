// Applies changes all at once, so that each sees only the form that the word started with.
import ./change { Change, Site }
import ./syllables { Form }

// `change` is a position in the list that was applied.
pub data Choice { change: Size, site: Site }

// Where sites overlap, the earlier change wins, and then the site that's further left.
pub fn choose(changes: [Change], start: Form) -> List<Choice> {
  // No sound is rewritten twice, and no gap is filled twice.
  claim every i in 0..result.size {
    every j in 0..i { not result[j].site.overlaps(result[i].site) }
  }

  // Each rewrite is one that its change would make in the starting form.
  claim every choice in result { is_site(changes, start, choice) }

  // A site is passed over only for one that overlaps it, from a change that's no later.
  claim every index, change in changes {
    every site in change.sites(start) { is_covered(result, index, site) }
  }

  var chosen = List<Choice>()
  for index, change in changes {
    sites = change.sites(start)
    for at, site in sites {
      invariant every choice in chosen {
        choice.change <= index and is_site(changes, start, choice)
      }

      invariant every other in sites[..at] { is_covered(chosen, index, other) }

      if not chosen.any(earlier => earlier.site.overlaps(site)) {
        chosen.push(Choice { change: index, site })
      }
    }
  }

  chosen
}

spec fn is_site(changes: [Change], start: Form, choice: Choice) -> Bool {
  choice.change < changes.size
    and changes[choice.change].site_at(start, choice.site.start) == choice.site
}

spec fn is_covered(choices: [Choice], change: Int, site: Site) -> Bool {
  any choice in choices { choice.change <= change and choice.site.overlaps(site) }
}

// Makes the rewrites that `choose` gave for this form.
pub fn rewrite(start: Form, choices: [Choice]) -> List<Text> {
  var sounds = List<Text>(), done = 0
  for choice in choices.sorted_by(choice => (choice.site.start, choice.site.end)) {
    sounds.extend(start.sounds[done..choice.site.start])
    sounds.extend(choice.site.replacement)
    done = choice.site.end
  }

  sounds.extend(start.sounds[done..])
  sounds
}
