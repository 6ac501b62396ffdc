# Notes

## Rules that must always hold
1. In sequential mode, every word comes out exactly as the old module makes it, for every history
   that's accepted. The old module doesn't change.
2. A borrowed word is never affected by changes that came before its arrival.
3. After a split, a change in one dialect never alters the other.
4. In simultaneous mode, no change sees what another change of its century did, and no sound is
   rewritten twice.
5. The century and word that I'm shown are where the two histories first separate, and no word
   that separates is left out.
6. Wherever a word separates, I'm told which change enabled, blocked or overlapped which.
7. A loan's first row names the dialect that borrowed it.
8. A comparison, a trace or a vocabulary is printed whole or refused: no word is cut short or left
   out to fit the limit.
9. A trace agrees with the other outputs: every century ends in the comparison's forms, and each
   column ends in the form that `--words` lists.
10. Every reason in a trace is true, and none is left out.
11. A trace shows no change from another branch, and never rewrites a loan by a change from before its
    arrival.
12. Syllables are divided by the usual rule, wherever the dots were typed.
13. A sign in a spelling never adds a sound of its own to a word.
14. A word never loses a stress sign as it's read, if its history writes that sign as part of a sound.
15. No class or onset misses a sound for being written above that sound's line.

## Other rules that a user would notice
- The "two histories" are the two runs of one history file.
- In simultaneous mode a whole century applies at once. If two changes want the same sound, or the
  same gap between sounds, the one that's written first gets it, and then the leftmost place does.
- Blocking is judged at the moment of the rewrite, which takes away a place where the other change
  could have applied just then. It's marked even if something else would have taken that place
  later, or a later rewrite gives it back. Enabling is marked only if the change does apply there.
- Marks stay within a century. So once a word has separated, a later change may apply in just one
  mode with no mark.
- Each vowel makes one syllable, which takes the longest onset that it can. A word with no vowel is
  one syllable. Declare a diphthong as one vowel. All dialects share the sounds, classes and onsets.
- Sequential mode divides a word again after every rewrite. A change's scan goes on after what it has
  just written, and fills each gap at most once.
- A `#` or `.` before the `_` is where a word or a syllable starts, and one after it is where one ends.
- A class that only repeats one sound, as in `class X = p p`, has one sound, so it may change place.
  If several classes change place, the message names the first of them in the result. It names a set
  only if no class changes place, and then the first in the result, with single spaces.
- If a line of sounds comes too late for several classes or onsets, the message names the first.
- A match that would leave the sounds as they are doesn't count as applying, and blocks nothing.
- A word that's borrowed partway through a century gets only the changes written below it. In
  simultaneous mode, those apply at once to the form that it arrived with.
- A split doesn't end a century. In simultaneous mode, the parent's changes above the split and the
  new dialect's changes below it apply at once.
- A syllable that would be misread is printed with hyphens, as in `t-ʃ-a`.
- The signs in a word's or a loan's spelling are one `*` as its first character, and any `.`, `ˈ` or
  `ˌ`. Reading from the left, one is skipped wherever no declared sound fits, unless rule 14 refuses it.
- No sound reaches across a sign. So `a.ː` is a mistake if only `a` and `aː` are declared.
- A hyphen needs a sound on each side, though signs may come between. So `lu-ˈpe` is accepted, and
  `*-pe` and `lu-.-pe` are mistakes.
- Sounds are compared as they're typed, so `ã` as one character isn't `a` with a combining tilde.
- Each dialect's word is its own lineage, so one that separates before a split is shown once for each
  dialect. It's shown even if its two forms agree again later.
- In the comparison, a lineage's later rows and the first line name the dialect that it was in at the
  end of that century. Its title names the one that it ends in.
- The comparison lists lineages by the century in which they separate, then by dialect and by word, in
  the order that those were added. A century in which nothing happened to the word has no row.
- If a change wanted any of what a rewrite replaced, and applies to any of what it wrote, it was
  overlapped, and neither blocked nor enabled. So `t r > r t` overlaps `t > d`. That goes place for
  place: if the rewrite leaves it more places there, or fewer, the rest are enabled or blocked.
- A change that only applies to a doubled sound's copy was enabled. With `a > a a`, `a > t / _ a` and
  `a > e` on `a`, the first enables the third, and the second blocks it.
- A word that's typed with more than 1,000 sounds is refused if the first change that reaches it
  leaves it too long, even by not applying. `--words simultaneous` goes by the end of that change's
  century. The word is compared, traced or listed if no change reaches it.
- A trace's simultaneous column may show more than 1,000 sounds partway through a century, since the
  limit is for the century's end. Those partway forms count for reasons, like any other in the column.
- If several words get too long, the message names the first by dialect and then by word, with its
  dialect. It gives the mode in which that word got too long first, and sequential in a tie.
  For `--words`, only the chosen mode counts.
- `--trace` takes the gloss as it's printed, with one space between its words. A `--dialect` that the
  history doesn't have matches no lineage.
- Wrong options are reported before a mistake in the history, and that before a gloss with no match.
- Only the first mistake in a history is reported. A control character in a line is a mistake, and so
  is a byte-order mark at the start of a line, apart from one that begins the file.
