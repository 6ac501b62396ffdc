// A sound change, and the places in a word where it can apply.
import ./syllables { Form }

pub type Context = one_of(List<Text>) | word_start | word_end | syllable_start | syllable_end

pub type Output =
  | sound(Text)
  | paired(Map<Text, Text>)  // Depends on the sound at the same position in the target.

pub data Change {
  name: Text,
  century: Int,
  target: List<List<Text>>,  // The sounds that each position accepts. An insertion has none.
  outputs: List<Output>,
  before: List<Context>,
  after: List<Context>,
}

// A place where a change can apply. It replaces the sounds from `start` up to `end`.
pub data Site { start: Size, end: Size, replacement: List<Text> } where start <= end

pub fn Site.is_insertion(self) -> Bool { @start == @end }

// Two sites overlap if they share a sound, if both fill the same gap, or if one fills a gap inside
// the other.
pub fn Site.overlaps(self, other: Site) -> Bool {
  claim every sound: Int {
    if @start <= sound < @end and other.start <= sound < other.end { result }
  }

  claim if @start == other.start and @end == other.end { result }

  if @is_insertion() and other.is_insertion() { return @start == other.start }
  @start < other.end and other.start < @end
}

// Such a change can only be matched against a form that's divided.
pub fn Change.needs_syllables(self) -> Bool {
  @before.any(context => context is :syllable_start)
    or @after.any(context => context is :syllable_end)
}

fn fits(contexts: [Context], form: Form, start: Size) -> Bool {
  var at = start
  for context in contexts {
    match context {
      :word_start => if at != 0 { return false }
      :word_end => if at != form.sounds.size { return false }
      :syllable_start => if not form.starts_syllable(at) { return false }
      :syllable_end => if not form.ends_syllable(at) { return false }
      :one_of(sounds) => {
        if at >= form.sounds.size or not sounds.has(form.sounds[at]) { return false }
        at += 1
      }
    }
  }

  true
}

fn Change.replacement(self, replaced: [Text]) -> List<Text> {
  var sounds = List<Text>()
  for at, output in @outputs {
    sounds.push(match output {
      :sound(sound) => sound
      :paired(pairs) => pairs.get(replaced[at]) else panic("every target sound has a partner")
    })
  }

  sounds
}

// A match that would leave the sounds as they are isn't a site, so it's in no other change's way.
pub fn Change.site_at(self, form: Form, start: Size) -> Site? {
  claim if result is some(site) {
    site.start == start and site.end == start + @target.size and site.end <= form.sounds.size
  }

  end = start + @target.size
  if end > form.sounds.size { return none }
  for offset, sounds in @target {
    if not sounds.has(form.sounds[start + offset]) { return none }
  }

  context_start = try Size.of(start - @before.count(context => context is :one_of(_)))
  if not fits(@before, form, context_start) or not fits(@after, form, end) { return none }

  replaced = form.sounds[start..end]
  replacement = @replacement(replaced)
  if replacement == replaced { none } else { Site { start, end, replacement } }
}

// Returns every site from left to right, including those that overlap.
pub fn Change.sites(self, form: Form) -> List<Site> {
  claim every site in result { @site_at(form, site.start) == site }
  claim every start in 0..form.sounds.size + 1 {
    if @site_at(form, start) is some(site) { result.has(site) }
  }

  var sites = List<Site>()
  for start in 0..form.sounds.size + 1 {
    if @site_at(form, start) is some(site) { sites.push(site) }
  }

  sites
}
