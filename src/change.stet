// A sound change, and the places in a word where it can apply.
import ./syllables { Form }

pub type Context = one_of(List<Text>) | word_start | word_end | syllable_start | syllable_end

pub type Output =
  | sound(Text)
  | paired(Map<Text, Text>)  // Depends on the sound at the same position in the target.

pub data Change {
  name: Text,
  dialect: Text,  // The one on its line. Any other that went through it inherited it.
  century: Int,
  target: List<List<Text>>,  // The sounds that each position accepts. An insertion has none.
  outputs: List<Output>,
  before: List<Context>,
  after: List<Context>,
}

// A place where a change can apply. It replaces the sounds from `start` up to `end`.
pub data Site { start: Size, end: Size, replacement: List<Text> } where start <= end

pub fn Site.is_insertion(self) -> Bool { @start == @end }

// Two sites overlap if they share a sound, if both fill the same gap, or if one fills a gap inside
// the other.
pub spec fn Site.meets(self, start: Int, end: Int) -> Bool {
  max(@start, start) < min(@end, end)
    or @start == @end == start == end
    or (@start == @end and start < @start < end)
    or (start == end and @start < start < @end)
}

pub fn Site.overlaps(self, other: Site) -> Bool {
  claim every sound: Int {
    if @start <= sound < @end and other.start <= sound < other.end { result }
  }

  claim if @start == other.start and @end == other.end { result }

  // Nothing else is an overlap, so no change is passed over for one that only stands beside it.
  claim result == @meets(other.start, other.end)

  if @is_insertion() and other.is_insertion() { return @start == other.start }
  @start < other.end and other.start < @end
}

// How many sounds these stand for. An edge takes up none.
spec fn width(contexts: [Context]) -> Int { contexts.count(context => context is :one_of(_)) }

// Whether the word has this context at a gap, or for a sound, just after that gap.
spec fn Context.is_at(self, form: Form, gap: Int) -> Bool {
  match self {
    :one_of(sounds) => form.sounds.get(gap) is some(sound) and sounds.has(sound)
    :word_start => gap == 0
    :word_end => gap == form.sounds.size
    :syllable_start => form.has_break(gap) or (gap == 0 and form.sounds.size > 0)
    :syllable_end => form.has_break(gap) or (gap == form.sounds.size and form.sounds.size > 0)
  }
}

spec fn are_at(contexts: [Context], form: Form, gap: Int) -> Bool {
  every index, context in contexts { context.is_at(form, gap + width(contexts[..index])) }
}

// A change matches where the word has its target, with its environment on either side.
spec fn Change.matches(self, form: Form, start: Int) -> Bool {
  width(@before) <= start <= form.sounds.size - @target.size
    and every offset, sounds in @target { sounds.has(form.sounds[start + offset]) }
    and are_at(@before, form, start - width(@before))
    and are_at(@after, form, start + @target.size)
}

spec fn Change.turns_into(self, replaced: [Text], written: [Text]) -> Bool {
  written.size == @outputs.size and every at, output in @outputs {
    match output {
      :sound(sound) => written[at] == sound
      :paired(pairs) => at < replaced.size and pairs.get(replaced[at]) == written[at]
    }
  }
}

// A change applies where it matches, unless it would leave the sounds as they are.
pub spec fn Change.applies_at(self, form: Form, start: Int) -> Bool {
  if not @matches(form, start) { return false }
  replaced = form.sounds[start..start + @target.size]
  not @turns_into(replaced, replaced)
}

pub spec fn Change.has_site(self, form: Form, site: Site) -> Bool {
  site.end == site.start + @target.size
    and site.end <= form.sounds.size
    and @applies_at(form, site.start)
    and @turns_into(form.sounds[site.start..site.end], site.replacement)
}

pub spec fn Change.has_syllable_edge(self) -> Bool {
  any context in @before + @after { context is :syllable_start | :syllable_end }
}

// Such a change can only be matched against a form that's divided.
pub fn Change.needs_syllables(self) -> Bool {
  claim result == @has_syllable_edge()

  @before.any(context => context is :syllable_start | :syllable_end)
    or @after.any(context => context is :syllable_start | :syllable_end)
}

// Any other change loses nothing by being matched against a form that isn't.
pub proof fn only_sounds_matter(change: Change, one: Form, other: Form, start: Int) {
  require not change.has_syllable_edge(), one.sounds == other.sounds
  claim change.applies_at(one, start) == change.applies_at(other, start)
}

// Whether its environment asks for a sound before the word's start, or after its end.
pub fn Change.looks_past_edge(self) -> Bool {
  // Such a change could never apply, so refusing it loses none that works.
  claim if result {
    every form: Form, start: Int { not @applies_at(form, start) }
  }

  outside_before = @before[..@before.find_last_where(context => context is :word_start) else 0]
  outside_after = @after[(@after.find_where(context => context is :word_end) else @after.size)..]
  outside_before.any(context => context is :one_of(_))
    or outside_after.any(context => context is :one_of(_))
}

fn contexts_match(contexts: [Context], form: Form, start: Size) -> Bool {
  claim result == are_at(contexts, form, start)

  var at = start
  for context in contexts {
    match context {
      :word_start => if at != 0 { return false }
      :word_end => if at != form.sounds.size { return false }
      :syllable_start => if not form.starts_syllable(at) { return false }
      :syllable_end => if not form.ends_syllable(at) { return false }
      :one_of(sounds) => {
        if at >= form.sounds.size or not sounds.has(form.sounds[at]) { return false }
        at += 1
      }
    }
  }

  true
}

fn Change.replacement(self, replaced: [Text]) -> List<Text> {
  claim @turns_into(replaced, result)

  var sounds = List<Text>()
  for at, output in @outputs {
    sounds.push(match output {
      :sound(sound) => sound
      :paired(pairs) => pairs.get(replaced[at]) else panic("every target sound has a partner")
    })
  }

  sounds
}

// A match that would leave the sounds as they are isn't a site, so it's in no other change's way.
pub fn Change.site_at(self, form: Form, start: Size) -> Site? {
  claim (result is not none) == @applies_at(form, start)
  claim if result is some(site) { site.start == start and @has_site(form, site) }

  end = start + @target.size
  if end > form.sounds.size { return none }
  for offset, sounds in @target {
    if not sounds.has(form.sounds[start + offset]) { return none }
  }

  context_start = try Size.of(start - @before.count(context => context is :one_of(_)))
  if not contexts_match(@before, form, context_start) or not contexts_match(@after, form, end) {
    return none
  }

  replaced = form.sounds[start..end]
  replacement = @replacement(replaced)
  if replacement == replaced { none } else { Site { start, end, replacement } }
}

// Returns every site from left to right, including those that overlap.
pub fn Change.sites(self, form: Form) -> List<Site> {
  claim every site in result { @has_site(form, site) }
  claim every start in 0..form.sounds.size + 1 {
    if @applies_at(form, start) {
      any site in result { site.start == start }
    }
  }

  claim result.strictly_sorted((left, right) => left.start < right.start)

  var sites = List<Site>()
  for start in 0..form.sounds.size + 1 {
    invariant every site in sites { site.start < start }

    if @site_at(form, start) is some(site) { sites.push(site) }
  }

  sites
}

pub spec fn Change.applies_in(self, form: Form) -> Bool {
  any start in 0..form.sounds.size + 1 { @applies_at(form, start) }
}

// Whether this change, alone, would rewrite the form.
pub fn Change.fits(self, form: Form) -> Bool {
  claim result == @applies_in(form)

  for start in 0..form.sounds.size + 1 {
    if @site_at(form, start) is not none { return true }
  }

  false
}
