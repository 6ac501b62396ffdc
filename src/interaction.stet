// Finds where one rewrite of a sequential run made a difference to a later one. These are what a
// simultaneous run can't have, so they explain why the two separate.
import ./change { Change, Site }
import ./phonology { Phonology }
import ./sequential { Step }
import ./syllables { Divider, Form }

pub type Effect =
  | enabled     // The later change applied at a site that the rewrite made (feeding).
  | blocked     // The later change lost a site to the rewrite (bleeding).
  | overlapped  // The later change kept its site, and rewrote the same place again.

// Reads as "cause effect affected", and `before` and `after` spell the word on each side of the
// cause's rewrite.
pub data Mark {
  cause: Text,
  effect: Effect,
  affected: Text?,  // This is none if the change affected itself.
  before: Text,
  after: Text,
}

// A mark, by positions among the steps and the changes.
data Link { step: Size, effect: Effect, affected: Size }

// A site that its change hasn't got to yet. Its links count only if the change applies there.
data Waiting { site: Site, links: List<Link> }

// Whether a site after a rewrite is at the place where `earlier` was before it.
fn is_same_place(earlier: Site, rewrite: Site, later: Site) -> Bool {
  removed = rewrite.end - rewrite.start
  added = rewrite.replacement.size
  stays = earlier.start < rewrite.start + min(removed, added)
    or (earlier.is_insertion() and earlier.start == rewrite.start)
  moves = earlier.start >= rewrite.end
  (stays and later.start == earlier.start)
    or (moves and later.start == earlier.start - removed + added)
}

// Whether `earlier` was in what a rewrite replaced, and `later` is in what it wrote. The rewrite
// has then only moved the site, as tr > rt moves a t, and has neither blocked nor enabled anything.
fn is_same_stretch(earlier: Site, rewrite: Site, later: Site) -> Bool {
  end = rewrite.start + rewrite.replacement.size
  earlier.overlaps(rewrite) and later.overlaps(Site { start: rewrite.start, end, replacement: [] })
}

fn Waiting.kept_as(self, take site: Site, rewrite: Site, overlap: Link) -> Waiting {
  Waiting { site, links: if @site.overlaps(rewrite) { @links + [overlap] } else { @links } }
}

// Follows one change's sites through each rewrite, until the change has had its turn.
fn links_to(
  divider: Divider,
  affected: Size,
  change: Change,
  start: Form,
  steps: [Step],
) -> List<Link> {
  var links = List<Link>(), form = copy start
  var waiting = change.sites(start).map(site => Waiting { site, links: [] })
  for index, step in steps {
    if step.change > affected { break }

    step.apply(edit form)
    if change.needs_syllables() { form.ensure_divided(divider) }
    var sites = change.sites(form)
    if step.change == affected {
      // The scan takes the leftmost site, and never goes back.
      links.extend(waiting.remove(0).links)
      sites.retain(site => site.start >= sequential.resume_at(step.site))
    }

    overlap = Link { step: index, effect: :overlapped, affected }
    var next = List<Waiting>(), displaced = List<Waiting>()
    for earlier in waiting {
      if sites.find_where(site => is_same_place(earlier.site, step.site, site)) is some(at) {
        next.push(earlier.kept_as(sites.remove(at), step.site, overlap))
      } else {
        displaced.push(earlier)
      }
    }

    // These come second, so that they can't take a site from one that kept its very place.
    for earlier in displaced {
      if sites.find_where(site => is_same_stretch(earlier.site, step.site, site)) is some(at) {
        next.push(earlier.kept_as(sites.remove(at), step.site, overlap))
      } else {
        links.push(Link { step: index, effect: :blocked, affected })
      }
    }

    for site in sites {
      next.push(Waiting { site, links: [Link { step: index, effect: :enabled, affected }] })
    }

    waiting = next.sorted_by(each => each.site.start)
  }

  links
}

// Runs one century's changes on `start` in sequence, and returns the marks in that run's order.
pub fn marks(phonology: Phonology, divider: Divider, changes: [Change], start: Form) -> List<Mark> {
  steps = sequential.run(divider, changes, start).steps
  var links = Set<Link>()
  for index, change in changes { links.extend(links_to(divider, index, change, start, steps)) }

  var marks = List<Mark>(), form = copy start, done = 0
  for group in links.keys().sorted_by(link => link.step).chunks_by(link => link.step) {
    at = group[0].step
    for earlier in steps[done..at] { earlier.apply(edit form) }
    form.ensure_divided(divider)
    before = phonology.spell(form)
    step = steps[at]
    step.apply(edit form)
    form.ensure_divided(divider)
    after = phonology.spell(form)
    done = at + 1

    for link in group {
      marks.push(Mark {
        cause: changes[step.change].name,
        effect: link.effect,
        affected: if link.affected == step.change { none } else { changes[link.affected].name },
        before,
        after,
      })
    }
  }

  marks
}
