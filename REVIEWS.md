# Reviews

## 2027-01-08, at a79ff4f
**No bug found.** Four cases below are for the owner to decide.

### What I tried
- About 2,700 random histories, with targets of up to three sounds, results of up to four, and up to
  three items on each side of the `_`, edges included. The comparison, the trace and both `--words`
  agreed with the Python models in test/, and nothing panicked. Seven more were too slow for the models.
- About 2,100 accepted histories with odd sounds (`*h`, `k*`, `ˈa`, `ˈ`, `a:`, `\`, `(`, `t͡ʃ`, combining
  marks) and signs in the spellings. Each matched the old module, and its output read back as the same
  words.
- Every ASCII, space, control and format character in a sound, a gloss and a change. Each history was
  refused or matched the old module.
- Stray stars and hyphens, no words, the largest and smallest centuries, and glosses that look like
  options.
- A history that's empty, cut short, doubled, in CR LF, behind a link or in a pipe. The program behind
  a link, piped into itself, with a full or closed output, and beside a decoy langsim.py.
- 5,000 words over 40 centuries, with splits: 15 s to compare, 6 to 19 s for `--words`, and 0.1 s for a
  trace. A word of 1,000 sounds with twelve changes in one century: 14 s, for 53 MB of output.

### For the owner to decide
README.md or NOTES.md allows each of these, but each could hurt a user.

1. **A typed dot or stress sign can change the word, with no warning.** The ticket says that signs are
   ignored anywhere. With `t`, `h`, `th` and `s` declared and the change `th > s`, `atha` gives `a.sa`,
   but `at.ha` and `atˈha` give `at.ha`. With `a`, `i` and `ai` declared, `kai` has one syllable and
   `ka.i` has two. The old module reads them that way too. This is the first open question in NOTES.md.
2. **A history that declares stressed vowels silently loses a dictionary's stress.** With
   `vowels a ˈa ə` and the change `a > ə`, `tˈa.ta` gives `tˈa.tə`. But `ˈta.ta`, as a dictionary prints
   it, gives `tə.tə`, so the stressed vowel is reduced too. Before signs were accepted, that spelling
   was a mistake. This bears on the second open question.
3. **`--words` can stall on a word that keeps doubling,** since it has no limit. Take `ata`, with
   `t > t t` in each of 17 centuries. `--words sequential` took about 3 minutes, and the old module
   alone, which prints no syllables, took 1.4 s. With `t > t t` and then `t t > t` in each of 20
   centuries, `--words simultaneous` had printed nothing after 90 s. No real word gets that long, but a
   student whose comparison was refused may well try `--words` next.
4. **A change that can never apply is accepted with no warning.** `e > 0 / _ # V` asks for a vowel
   after the word's end, and leaves `tate` as it is. A student could write that for a vowel in the next
   word. The old module does nothing with it either.

## 2027-01-08, second review, at d0af76d
**No bug found.** Three more cases below are for the owner to decide.

### What I tried
The first review leaned on the models in test/, so these checks use none.
- Every ordered pair of 378 small changes, in one century, on every word of up to four sounds from `a`
  and `t`. Each of the 709,052 lineages that separated had a mark. No mark was repeated, and none had
  the second change acting on the first.
- 1,000 random histories, each against rewritten copies of itself. In both modes, a dialect's words
  stayed the same without the other branches, and when a run was stopped at a century and its output
  typed back in. A loan stayed the same without the changes before it, and a trace without the other
  branches. Giving all changes one name, and all words one gloss, lost no row or mark.
- About 60 histories by hand: textbook notation (`→`, `Ø`, `{p,t,k}`, `(C)`, `t > d > r`, two
  environments), late declarations, a word given twice, wide and combining characters in a table,
  UTF-16, wrong options, and a loan that reaches 1,000 or 1,001 sounds.
- The program with an empty environment, odd locales and wrong Python settings, moved to oddly named
  folders, on one processor, 30 at once, suspended for 15 s, and with its history replaced during a
  run. The output was the same each time. With its Python killed partway, it exits 101, and without
  its .foreign folder, 2. Both give a message and no output.
- Other shapes of large history. Comparing took 5 s for 201 dialects of 300 words, 3 s for 5,000 changes
  on 20 words, 1 s for 2,000 words with 219 declared sounds, and 20 s and 555 MB for 100,000 words. The
  slowest was 300 changes in one century on 1,000 words: 26 s, for 18 MB of output.

### For the owner to decide
The old module gives the same words in each, so rule 1 leaves only a warning or a refusal.

1. **A class or an onset silently misses a sound that's declared below it.** README.md doesn't say that
   this order matters. With `vowels a`, `class Vowel = V` and then `vowels e`, the change
   `t > d / Vowel _ Vowel` leaves `ete` as `e.te`. With the class last, it gives `e.de`. Likewise
   `consonants t s r`, `onsets tsr` and then `consonants ts` divide `atsra` as `ats.ra`, and it's
   `a.tsra` with the onset last.
2. **A word that has lost all its sounds can come back.** The word `e` is `∅` after `e > 0`, and a later
   century's `0 > h / # _` makes it `h`. A class would probably take a lost word to be gone.
3. **Metathesis that's written with sets gives other sounds, with no warning.**
   `{r l} {t k} > {t k} {r l}` turns `alte` into `ak.re`, where a student means `at.le`. README.md says
   that a set never moves a sound, but the same slip is refused when it's written with classes.
