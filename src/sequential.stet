// Applies changes as the old module does: one after another, each from left to right, so that every
// rewrite sees all the earlier ones.
import ./change { Change, Site }
import ./syllables { Divider, Form }

// One rewrite, and the form that it left. `change` is a position in the list that was applied.
pub data Step { change: Size, site: Site, form: Form }

// Where a change's scan goes on. It passes what it has just written, and after an insertion it
// passes the next sound too, or it could fill the same gap forever.
pub fn resume_at(site: Site) -> Size {
  site.start + site.replacement.size + if site.is_insertion() { 1 } else { 0 }
}

pub fn steps(divider: Divider, changes: [Change], start: Form) -> List<Step> {
  var steps = List<Step>(), form = start
  for index, change in changes {
    var at: Size = 0
    spec most_steps = steps.size + form.sounds.size + 1
    while at <= form.sounds.size {
      invariant at <= form.sounds.size + 1

      // No change can feed itself forever: it rewrites at most once for each gap that it found.
      invariant steps.size + (form.sounds.size + 1 - at) <= most_steps

      site = change.site_at(form, at) else {
        at += 1
        continue
      }

      form = divider.divide(form.sounds[..site.start] + site.replacement + form.sounds[site.end..])
      at = resume_at(site)
      steps.push(Step { change: index, site, form })
    }
  }

  steps
}
