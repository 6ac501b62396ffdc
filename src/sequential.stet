// Applies changes as the old module does: one after another, each from left to right, so that every
// rewrite sees all the earlier ones.
import ./change { Change, Site }
import ./syllables { Divider, Form }

// One rewrite. `change` is a position in the list that was applied.
pub data Step { change: Size, site: Site }

pub fn Step.apply(self, edit form: Form) { form.replace(@site.start, @site.end, @site.replacement) }

pub data Run { steps: List<Step>, form: Form }

// Where a change's scan goes on. It passes what it has just written, and after an insertion it
// passes the next sound too, or it could fill the same gap forever.
pub fn resume_at(site: Site) -> Size {
  site.start + site.replacement.size + if site.is_insertion() { 1 } else { 0 }
}

pub fn run(divider: Divider, changes: [Change], start: Form) -> Run {
  var steps = List<Step>(), form = start
  for index, change in changes {
    needs_syllables = change.needs_syllables()
    var at: Size = 0
    spec most_steps = steps.size + form.sounds.size + 1
    while at <= form.sounds.size {
      invariant at <= form.sounds.size + 1

      // No change can feed itself forever: it rewrites at most once for each gap that it found.
      invariant steps.size + (form.sounds.size + 1 - at) <= most_steps

      if needs_syllables { form.ensure_divided(divider) }
      site = change.site_at(form, at) else {
        at += 1
        continue
      }

      at = resume_at(site)
      step = Step { change: index, site }
      step.apply(edit form)
      steps.push(step)
    }
  }

  form.ensure_divided(divider)
  Run { steps, form }
}
