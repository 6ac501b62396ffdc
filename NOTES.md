# Notes

## Rules that must always hold
1. In sequential mode, every word comes out exactly as the old module makes it, for every history
   that's accepted. The old module doesn't change.
2. A borrowed word is never affected by changes that came before its arrival, even in a trace.
3. After a split, a change in one dialect never alters the other, or shows in the other's traces.
4. In simultaneous mode, no change sees what another change of its century did, and no sound is
   rewritten twice.
5. The century and word that I'm shown are where the two histories first separate, and no word
   that separates is left out.
6. Wherever a word separates, I'm told which change enabled, blocked or overlapped which.
7. A loan's first row names the dialect that borrowed it.
8. A comparison, a trace or a vocabulary is printed whole or refused: no word is cut short or left
   out to fit the limit.
9. A trace agrees with the other outputs: every century ends in the comparison's forms, and each
   column ends in the form that `--words` lists.
10. Every reason in a trace is true, and none is left out.
11. A sign in a spelling never adds a sound of its own to a word, and syllables are divided by the
    usual rule wherever the dots were typed.
12. A word never loses a stress sign as it's read, if its history writes that sign as part of a sound.
13. No class or onset misses a sound for being written above that sound's line.

## Other rules that a user would notice

### Sounds and syllables
- All dialects share the sounds, classes and onsets.
- Sounds are compared as they're typed, so `ã` as one character isn't `a` with a combining tilde.
- A hyphen needs a sound on each side, though signs may come between. So `lu-ˈpe` is accepted, and
  `*-pe` and `lu-.-pe` are mistakes.
- Each vowel makes one syllable, which takes the longest onset that it can. A word with no vowel is
  one syllable. Declare a diphthong as one vowel.
- A syllable that would be misread is printed with hyphens, as in `t-ʃ-a`.

### Applying changes
- A `#` or `.` before the `_` is where a word or a syllable starts, and one after it is where one ends.
- A match that would leave the sounds as they are blocks nothing.
- In sequential mode, a change fills each gap between sounds at most once.
- A word that's borrowed partway through a century gets only the changes written below it. In
  simultaneous mode, those apply at once to the form that it arrived with.
- A split doesn't end a century. In simultaneous mode, the parent's changes above the split and the
  new dialect's changes below it apply at once.

### The comparison
- The "two histories" are the two runs of one history file.
- A word that separates before a split is shown once for each dialect.
- Dialects and words are listed in the order that they were added. A century in which nothing happened
  to the word has no row.
- A lineage's later rows and the comparison's first line name the dialect that it was in at the end of
  that century. Its title names the one that it ends in.

### Marks
- Marks stay within a century. So once a word has separated, a later change may apply in just one
  mode with no mark.
- Blocking is judged at the moment of the rewrite, which takes away a place where the other change
  could have applied just then. It's marked even if something else would have taken that place
  later, or a later rewrite gives it back. Enabling is marked only if the change does apply there.
- If a change wanted any of what a rewrite replaced, and applies to any of what it wrote, it was
  overlapped, and neither blocked nor enabled. So `t r > r t` overlaps `t > d`. That goes place for
  place: if the rewrite leaves it more places there, or fewer, the rest are enabled or blocked.
- A change that only applies to a doubled sound's copy was enabled. With `a > a a`, `a > t / _ a` and
  `a > e` on `a`, the first enables the third, and the second blocks it.

### The limit on length
- A change's turn counts even if it doesn't apply, so a word can be refused just as it was typed. A word
  that no change reaches may have any length.
- A trace's simultaneous column may show more than 1,000 sounds partway through a century. Those forms
  count for reasons, like any other in the column.
- If several words get too long, the message names the first by dialect and then by word, with its
  dialect. It gives the mode in which that word got too long first, and sequential in a tie.

### Options and mistakes
- `--trace` takes the gloss as it's printed, with one space between its words. A `--dialect` that the
  history doesn't have matches no lineage.
- Wrong options are reported before a mistake in the history, and that before a gloss with no match.
- Only the first mistake in a history is reported. If a line of sounds comes too late for several classes
  or onsets, the message names the first.
- A control character in a line is a mistake, and so is a byte-order mark at the start of a line, apart
  from one that begins the file.
- A class that only repeats one sound, as in `class X = p p`, has one sound, so it may change place.
- If several classes change place, the message names the first of them in the result. It names a set
  only if no class changes place, and then the first in the result, with single spaces.
