// A language's history: its dialects, their words, and which changes reach each word. Nothing is
// rewritten here, so both modes get the same changes for each word.
part proofs/history

import ./change { Change }
import ./phonology { Phonology }

pub data Word {
  gloss: Text,
  sounds: List<Text>,
  borrowed_in: Int?,    // This is none if the word was there from the start.
  first_dialect: Text,  // The one that it was added to. Any other that has it inherited it.
  first_change: Size,   // How many changes its dialect had been through when it arrived.
}

data Ancestor { name: Text, left_in: Int }

pub type Dialect {
  pub readonly name: Text,
  pub readonly words: List<Word> = [],
  changes: List<Change> = [],
  ancestors: List<Ancestor> = [],  // The oldest is first.
}
  claim every word in @words { word.first_change <= @changes.size }
  claim are_in_order(@changes)

  // A borrowed word never meets a change from an earlier century.
  claim every word in @words {
    every at in word.first_change..@changes.size { is_by(word.borrowed_in, @changes[at].century) }
  }

// Whether a date is no later than another. None is the time before the first century.
spec fn is_by(date: Int?, limit: Int?) -> Bool {
  date is not some(century) or (limit is some(last) and century <= last)
}

pub spec fn are_in_order(changes: [Change]) -> Bool {
  changes.sorted((one, other) => one.century < other.century)
}

pub spec fn of_century(changes: [Change], century: Int) -> [Change] {
  changes.filter(change => change.century == century)
}

// Whether each group is the whole of one century, the earliest first, with no century left out.
pub spec fn are_centuries_of(changes: [Change], groups: [List<Change>]) -> Bool {
  every group in groups {
    group.size > 0 and identical(group, of_century(changes, group[0].century))
  }
    and every j in 0..groups.size {
      every i in 0..j { groups[i][0].century < groups[j][0].century }
    }
    and every change in changes {
      any group in groups { group[0].century == change.century }
    }
}

// The changes that a word goes through, in order.
pub fn Dialect.changes_for(self, word: Size) -> [Change] {
  require word < @words.size
  claim if @words[word].borrowed_in is some(arrival) {
    every change in result { arrival <= change.century }
  }

  claim are_in_order(result)

  @changes[@words[word].first_change..]
}

// The changes that the word's first dialect had been through when it arrived, in order.
pub fn Dialect.changes_before(self, word: Size) -> [Change] {
  require word < @words.size

  @changes[..@words[word].first_change]
}

pub fn Dialect.changes_by_century(self, word: Size) -> List<[Change]> {
  require word < @words.size
  claim are_centuries_of(@changes_for(word), result)

  proof runs_are_centuries(@changes_for(word))
  @changes_for(word).chunks_by(change => change.century)
}

pub fn Dialect.changes_in(self, word: Size, century: Int) -> [Change] {
  require word < @words.size
  claim identical(result, of_century(@changes_for(word), century))

  changes = @changes_for(word)
  start = changes.partition_point(change => change.century < century)
  end = changes.partition_point(change => change.century <= century)
  proof century_is_slice(changes, century, start, end)
  changes[start..end]
}

// What this dialect, or the one that it came from, was called at the end of a century.
pub fn Dialect.name_in(self, century: Int) -> Str {
  @ancestors.first_where(ancestor => century < ancestor.left_in)?.name else @name
}

fn Dialect.add_word(edit self, take gloss: Text, take sounds: List<Text>, century: Int?) {
  @words.push(Word {
    gloss,
    sounds,
    borrowed_in: century,
    first_dialect: @name,
    first_change: @changes.size,
  })
}

fn Dialect.add_change(edit self, take change: Change) {
  proved require every word in @words { is_by(word.borrowed_in, change.century) }
  proved require every earlier in @changes { earlier.century <= change.century }

  @changes.push(change)
}

pub type History {
  pub readonly phonology: Phonology,
  pub readonly dialects: List<Dialect>,  // The original language is first.
  pub readonly century: Int? = none,
}
  claim every dialect in @dialects {
    every word in dialect.words { is_by(word.borrowed_in, @century) }
  }

  claim every dialect in @dialects {
    every change in dialect.changes { is_by(change.century, @century) }
  }

pub fn History.new(take phonology: Phonology, take language: Text) -> History {
  claim result.century is none and result.dialects.size == 1
  claim result.dialects[0].words.is_empty() and result.dialects[0].name == old language

  History { phonology, dialects: [Dialect { name: language }] }
}

pub fn History.find(self, name: Str) -> Size? {
  claim if result is some(at) { at < @dialects.size and @dialects[at].name == name }
  claim if result is none {
    every dialect in @dialects { dialect.name != name }
  }

  @dialects.find_where(each => each.name == name)
}

// Returns false unless the century is later than the last one.
pub fn History.begin_century(edit self, century: Int) -> Bool {
  claim result == (old @century is not some(last) or last < century)
  claim @century == if result { century } else { old @century }
  claim identical(@dialects, old @dialects)

  if @century is some(last) and last >= century { return false }
  @century = century
  true
}

spec fn changes_only(dialect: Int, before: [Dialect], after: [Dialect]) -> Bool {
  after.size == before.size
    and every other in 0..before.size { other == dialect or identical(after[other], before[other]) }
}

spec fn is_same_dialect(one: Dialect, other: Dialect) -> Bool {
  one.name == other.name and one.ancestors == other.ancestors
}

// Once the first century has begun, the word is a borrowed one.
pub fn History.add_word(edit self, dialect: Size, gloss: Str, sounds: [Text]) {
  require dialect < @dialects.size
  spec before = old @dialects[dialect]

  claim changes_only(dialect, old @dialects, @dialects)

  // The new word is the one that was given, and the rest of its dialect stays as it was.
  claim @dialects[dialect].words.size == before.words.size + 1
  claim @dialects[dialect].words.last() is some(added)
    and added.gloss == gloss
    and added.sounds == sounds
    and added.borrowed_in == @century
    and added.first_dialect == before.name
  claim @dialects[dialect].words[..before.words.size] == before.words
  claim is_same_dialect(@dialects[dialect], before) and @century == old @century

  // None of the changes so far reaches the new word, even those of its own century.
  claim @dialects[dialect].changes_for(before.words.size).is_empty()
  claim every word in 0..before.words.size {
    identical(@dialects[dialect].changes_for(word), before.changes_for(word))
  }

  // They all came before it, inherited ones included.
  claim identical(@dialects[dialect].changes_before(before.words.size), before.changes)
  claim every word in 0..before.words.size {
    identical(@dialects[dialect].changes_before(word), before.changes_before(word))
  }

  @dialects[dialect].add_word(gloss, sounds, @century)
}

pub fn History.add_change(edit self, dialect: Size, change: Change) {
  require dialect < @dialects.size and @century == change.century
  require change.dialect == @dialects[dialect].name
  spec before = old @dialects[dialect]

  // A change in one dialect never alters another.
  claim changes_only(dialect, old @dialects, @dialects)

  // It reaches every word of its own dialect, after all the earlier changes.
  claim is_same_dialect(@dialects[dialect], before) and @century == old @century
  claim @dialects[dialect].words == before.words
  claim every word in 0..before.words.size {
    identical(@dialects[dialect].changes_for(word), before.changes_for(word) + [change])
      and identical(@dialects[dialect].changes_before(word), before.changes_before(word))
  }

  @dialects[dialect].add_change(change)
}

// The new dialect starts with its parent's words and their past, and the parent goes on.
pub fn History.split(edit self, parent: Size, name: Str) {
  require parent < @dialects.size and @century is not none
  spec count = old @dialects.size

  claim @dialects.size == count + 1 and identical(@dialects[..count], old @dialects)
  claim @dialects[count].name == name and @century == old @century
  claim @dialects[count].words == @dialects[parent].words
  claim identical(@dialects[count].changes, @dialects[parent].changes)

  // No word loses or gains any of its past by being in the new dialect.
  claim every word in 0..@dialects[parent].words.size {
    identical(@dialects[count].changes_for(word), @dialects[parent].changes_for(word))
      and identical(@dialects[count].changes_before(word), @dialects[parent].changes_before(word))
  }

  left_in = @century else panic("a century has begun")
  source = @dialects[parent]
  ancestors = source.ancestors + [Ancestor { name: source.name, left_in }]
  @dialects.push(Dialect { ..source, name, ancestors })
}
