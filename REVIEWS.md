# Reviews

## 2027-01-08, at a79ff4f
**No bug found.** Four cases below are for the owner to decide.

### What I tried
- About 2,700 random histories, with targets of up to three sounds, results of up to four, and up to
  three items on each side of the `_`, edges included. The comparison, the trace and both `--words`
  agreed with the Python models in test/, and nothing panicked. Seven more were too slow for the models.
- About 2,100 accepted histories with odd sounds (`*h`, `k*`, `ˈa`, `ˈ`, `a:`, `\`, `(`, `t͡ʃ`, combining
  marks) and signs in the spellings. Each matched the old module, and its output read back as the same
  words.
- Every ASCII, space, control and format character in a sound, a gloss and a change. Each history was
  refused or matched the old module.
- Stray stars and hyphens, no words, the largest and smallest centuries, and glosses that look like
  options.
- A history that's empty, cut short, doubled, in CR LF, behind a link or in a pipe. The program behind
  a link, piped into itself, with a full or closed output, and beside a decoy langsim.py.
- 5,000 words over 40 centuries, with splits: 15 s to compare, 6 to 19 s for `--words`, and 0.1 s for a
  trace. A word of 1,000 sounds with twelve changes in one century: 14 s, for 53 MB of output.

### For the owner to decide
README.md or NOTES.md allows each of these, but each could hurt a user.

1. **A typed dot or stress sign can change the word, with no warning.** The ticket says that signs are
   ignored anywhere. With `t`, `h`, `th` and `s` declared and the change `th > s`, `atha` gives `a.sa`,
   but `at.ha` and `atˈha` give `at.ha`. With `a`, `i` and `ai` declared, `kai` has one syllable and
   `ka.i` has two. The old module reads them that way too. This is the first open question in NOTES.md.
2. **A history that declares stressed vowels silently loses a dictionary's stress.** With
   `vowels a ˈa ə` and the change `a > ə`, `tˈa.ta` gives `tˈa.tə`. But `ˈta.ta`, as a dictionary prints
   it, gives `tə.tə`, so the stressed vowel is reduced too. Before signs were accepted, that spelling
   was a mistake. This bears on the second open question.
3. **`--words` can stall on a word that keeps doubling,** since it has no limit. Take `ata`, with
   `t > t t` in each of 17 centuries. `--words sequential` took about 3 minutes, and the old module
   alone, which prints no syllables, took 1.4 s. With `t > t t` and then `t t > t` in each of 20
   centuries, `--words simultaneous` had printed nothing after 90 s. No real word gets that long, but a
   student whose comparison was refused may well try `--words` next.
4. **A change that can never apply is accepted with no warning.** `e > 0 / _ # V` asks for a vowel
   after the word's end, and leaves `tate` as it is. A student could write that for a vowel in the next
   word. The old module does nothing with it either.
