# Sound Changes in Step

`soundstep` is for a historical linguistics class that evolves an invented language. You write the
language's *history*: its words, and then its sound changes, loans and dialects, century by century.
The program runs that history in two modes, and finds the century and the word at which they separate.

- **Sequential** mode applies each change in turn, from left to right, and every rewrite sees the
  ones before it. That's what the class's old Python module, old/langsim.py, does.
- **Simultaneous** mode matches all of a century's changes against the word as it was when the
  century began, and applies them at once. If two rewrites want the same sound, or the same gap between
  sounds, the change that's written first gets it, and then the leftmost place does.

## A first history
This is examples/wolf.history. In century 1, `p` becomes `b` between vowels. In century 2, a final `e`
is lost, and a final `b` becomes `p`.

    vowels a e u
    consonants l p b
    language Talu
    word lupe wolf
    word pala stone

    century 1
    change Talu lenition: p > b / V _ V

    century 2
    change Talu apocope: e > 0 / _ #
    change Talu devoicing: b > p / _ #

Build the program and run it from the project's top folder. Building needs Stet, Python 3.11 and a C
compiler. If you move the program, keep the folder soundstep.foreign beside it.

    stet build -o tmp/soundstep
    tmp/soundstep examples/wolf.history

It prints this *comparison*, with dots between the syllables.

    The two histories separate in century 2, at lu.pe 'wolf' in Talu.
    Lineages that diverge: 1 of 2.

    lu.pe 'wolf' in Talu
      century  dialect  sequential                simultaneous
      start    Talu     lu.pe                     lu.pe
      1        Talu     lu.be (lenition)          lu.be (lenition)
      2        Talu     lup (apocope, devoicing)  lub (apocope)     <- separate
        * apocope enabled devoicing: lu.be > lub

In sequential mode, apocope leaves `b` at the end of the word, where devoicing finds it. In simultaneous
mode, devoicing sees only `lu.be`, so it doesn't apply.

A *lineage* is one word of one dialect, followed through both modes. Each lineage that diverges has a
table, so 'stone' has none. If its two forms agree again later, that row says `<- rejoin`.

A line with a `*` is a *mark*. It shows a rewrite in the sequential run that mattered to a later one in
its century. It **enabled** a change (feeding), **blocked** one (bleeding), or **overlapped** one, which
then rewrote some of the same stretch again.

## Other ways to run it
examples/talu.history is a longer history, with a loan and three dialects. Its comparison is in
examples/talu.report.

    tmp/soundstep examples/talu.history --words sequential        # lists the final vocabulary
    tmp/soundstep --words simultaneous < examples/talu.history    # reads standard input
    tmp/soundstep examples/talu.history --trace wolf              # follows a word, change by change
    python3 old/langsim.py examples/talu.history                  # runs the old module alone

| Exit code | What it means |
|-|-|
| 0 | The answer was printed, whether or not the modes separate. |
| 1 | The history has a mistake, or a word gets too long. |
| 2 | An option is wrong, the input can't be read, or a trace matches no word. |
| 3 | The output was lost. |
| 141 | The output went to a pipe that was closed. |

## Writing a history
A history is UTF-8 text, and things happen in the order that they're written. A line that begins
with `#` is a comment. The first four kinds of line come before `language`, and the rest after it.

| Line | What it does |
|-|-|
| `vowels a e aː` | Declares vowels, which make up the class `V`. |
| `consonants p t tʃ` | Declares consonants, which make up the class `C`. |
| `class Stop = p t k` | Names a row of sounds or earlier classes. |
| `onsets pr tr` | Lets these clusters begin a syllable, as any one consonant can. |
| `language Talu` | Names the original language. |
| `word lupe wolf` | Adds a word and its gloss, before the first century. |
| `century 2` | Begins a century, which has to be later than the last. It may be negative. |
| `change Talu apocope: e > 0 / _ #` | Applies a named change in one dialect. |
| `borrow Talu sukate sugar` | Adds a word to one dialect. |
| `split Coast from Talu` | Starts a dialect as a copy of another, which goes on too. |

A spelling is cut into the longest sounds that fit, and a hyphen keeps two apart, as in `t-ʃa`.

## Writing a change
A change is `TARGET > RESULT / BEFORE _ AFTER`. The part from the `/` on is its *environment*, in which
the `_` stands for the target. Each part is a row of sounds, classes and sets such as `{p t k}`, with
spaces between them.

| Change | What it shows |
|-|-|
| `a > e` | With no environment, every `a` becomes `e`. |
| `t > d / V _ V` | A class stands for any of its sounds, so `t` becomes `d` between vowels. |
| `e > 0 / _ #` | `0` or `∅` is nothing, and `#` is a word's edge, so a final `e` is lost. |
| `0 > e / # _ s C` | An empty target inserts, here before an initial `s` and a consonant. |
| `k > h / _ .` | `.` is a syllable's edge, so `k` becomes `h` at the end of a syllable. |
| `{p t k} > {b d g}` | A class or a set in the result pairs up, sound by sound, with the one at the same position in the target. |
| `l t > t l` | Metathesis is written sound by sound, since a class or a set never moves a sound. |

A word that loses all its sounds stays, as `∅`, and an insertion such as `0 > h / # _` may bring it back.

## Tracing a word
`--trace GLOSS` prints a table for each lineage with exactly that gloss, whether or not it diverges,
in the order of `--words`. `--dialect NAME` keeps only those that end in that dialect. Put a gloss of
several words in quotes, and write one that begins with a hyphen as `--trace=-ness`. A trace can't be
combined with `--words`. This is `--trace wolf --dialect Talu`, on examples/talu.history:

    lu.pe 'wolf' in Talu
      century  dialect  change     sequential               simultaneous
      start    Talu                lu.pe                    lu.pe
      1        Talu     lenition   lu.be                    lu.be
      2        Talu     apocope    lub                      lub
      2        Talu     devoicing  lup                      - (too early: apocope)  <- separate
        * apocope enabled devoicing: lu.be > lub
      5        Talu     devoicing  - (too late: devoicing)  lup                     <- rejoin

Each row is a change, with the dialect on its line. If it rewrote the word, the cell is the word
afterwards. In simultaneous mode, that's the century's starting form with the rewrites of this change
and those above it in the century. Otherwise the cell is `-`, with any reasons. A change with a bare
`-` in both columns has no row.

Reasons go by the forms in their own column, across centuries. A change *fits* a form if, alone, it
would rewrite it. The form that it *saw* is the latest above it, or in simultaneous mode the century's
starting form.

| Reason | What happened |
|-|-|
| `lost to X` | It fitted the form that it saw, but overlapping rewrites won. X is the first-written change that made one. This reason stands alone. |
| `too late: X` | It fitted a form before the one that it saw. X rewrote the last such form. |
| `too early: X` | It fits a form after the one that it saw. X made the first such form. A change can be both too late and too early. |
| `before the loan` | It fits the form that a loan arrived with, but the borrowing dialect had already been through it. These rows go above the loan's, and help to date it. |

`<- separate` and `<- rejoin` are in the same centuries as in the comparison, on the last row at which
the columns' latest forms part or meet. A century's marks follow its last row.

## Copying words from a dictionary
On a `word` or `borrow` line, a spelling may have the *signs* that a dictionary prints: one `*` as
its first character, and the syllable dot `.` and the stress signs `ˈ` (U+02C8) and `ˌ` (U+02CC)
anywhere. They're dropped, so `*ˈlu.pe` is the same word as `lupe`. The program divides syllables
itself, so `lup.e` is `lu.pe` too. A gloss keeps its signs.

So that every word still matches the old module, there are two exceptions:
- A sign keeps two sounds apart, as a hyphen does. With `t`, `h` and `th` declared, `at.ha` has `t` and
  `h`, while `a.tha` and `atha` have `th`. With only `a` and `aː` declared, `a.ː` is a mistake.
- A declared sound may have a `*`, `ˈ` or `ˌ` in its name, and is read as that sound. If `ˈa` is a
  vowel, `tˈa` has that vowel.

## What's refused
A history with a mistake is refused with the line's number and the reason. These are the mistakes that
you might not expect.

- **A sound is declared too late.** A class or an onset is made from the sounds declared above it. So a
  `vowels` line can't come below a class that names `V`, nor a `consonants` line below one that names
  `C`. Either line is also a mistake if an onset above it would no longer be cut into the same sounds,
  as with `consonants ts` below `onsets tsr`.
- **A spelling has a stray sign.** It can't have nothing but signs, a stray hyphen, or a `*` further in.
- **A spelling would lose its stress.** If any declared sound has `ˈ` in its name, the history writes
  stress as part of a sound, and no `ˈ` may be dropped. The same goes, separately, for `ˌ`. So with
  `vowels a ˈa`, `ˈta.ta` is refused, while `tˈa.ta`, `ˈa.ta` and `ˌta.tˈa` are accepted.
- **An environment looks past a `#`.** A change sees only one word, so no sound, class or set may be on
  the far side of a `#` from the `_`, as in `_ # V` or `V # t _`. Another edge may, as in `_ # .`.
- **A class changes place,** as in `Liquid Stop > Stop Liquid` and `Stop Voiced > Voiced`. That's when
  each side names the class at a position where the other side doesn't. It goes for any class of two or
  more sounds, `V` and `C` included, but not for names inside braces. So
  `Liquid Stop > {Stop} {Liquid}` asks for the pairing by position.
- **A set changes place,** by the same rule, as in `{r l} {t k} > {t k} {r l}` and
  `{t k} {d g} > {d g}`. A set counts if it lists no class, and two or more different sounds. Two sets
  are the same if they list the same sounds in the same order, so `{r l} > {l r}` is an ordinary pairing.

There's also a **limit on length**. The comparison is refused if any word has more than 1,000 sounds at
the end of a change's turn in sequential mode, or after a century's changes in simultaneous mode. The
program then prints only a message with the word's gloss, the century and the mode. A trace does the
same for the words that it traces, and `--words` does for the chosen mode only.

## What's proved
The rewriting is written in Stet, whose compiler proves the statements below for every history. They
cover what happens between reading a history and printing the answer, and one rule on spellings.
Syllables are still divided by the old module, which runs in a sandbox. The proofs don't say that it
divides them correctly, or that a run finishes without a crash. `stet prove --thorough` checks them.

**Words, loans and splits**
- An accepted spelling is read as one or more sounds, all of them declared.
- A new word has the sounds and gloss that were given, the current century and its dialect's name, and
  it keeps them through every split. Its dialect's other words stay as they were.
- A word's own changes are just those that its dialect goes through after the word arrives.
- A new dialect starts with its parent's words and changes. Adding a change or a word to one dialect
  leaves every other dialect exactly as it was.

**Applying changes**
- A change applies just where the word has its target, with its environment on either side, unless the
  sounds would stay as they are. It writes its result's sounds, or their partners.
- A change that's found to look past a `#` could never apply to any word.
- Sequential mode gives each change its turn, from left to right, and goes on after what it has just
  written. It makes every rewrite that this scan meets and no other, with the word divided again
  wherever syllables matter. A change rewrites a word of n sounds at most n + 1 times.
- Simultaneous mode only chooses rewrites that apply to the word as the century found it, and never two
  that share a sound or a gap. It passes one over only for an overlapping one from an earlier change,
  or from further left in the same change. Each is made once, in its place, and the other sounds are
  kept in order.

**The comparison and `--words`**
- Unless the comparison is refused, every word of every dialect has exactly one lineage. It starts with
  the word's sounds, and goes through the word's own changes, a whole century at a time and in order.
  Each mode goes on from its own last form.
- The comparison lists each lineage whose two forms differ at the end of some century, once, and no
  other. They're in order of the century in which they first differ, then of dialect and then of word.
- Unless `--words` is refused, it takes every word through its own changes in the chosen mode. It never
  runs the other mode.
- A word that's compared or listed is within the limit on length after each change in sequential mode,
  and after each century's changes in simultaneous mode, in whichever modes were run.
- A refusal for length names a word that does get too long in a mode that was run, with that mode and
  the first century in which the word did.

**Traces**
- Each column starts with the word's sounds, and goes through the word's own changes. In sequential
  mode, each change runs on the latest form above it. In simultaneous mode, a century's rewrites are
  chosen from the latest form above that century, and a cell has its own rewrites and those above it.
- A change gets a row exactly when it has a form or a reason in either column.
- Every `lost to`, `too late` and `too early` is true of its column and points to the right change, and
  none is left out.
- The changes before a loan are those that its dialect had been through and that fit it, in order.
- If the columns agree at one end of a century and differ at the other, `<- separate` or `<- rejoin`
  goes on the last change at which they turn that way. Otherwise the century has neither.

Two more rules are **checked on every call**. The syllable breaks that Python returns are in order and
inside the word, and a word's syllables are never used between a rewrite and its next division.

## What's only tested
`stet test --thorough --scripts` runs the tests in src/ and the scripts in test/.

- **Sequential mode matches the old module.** They're compared word for word on random histories of up
  to 1,000 words and 20 centuries, and on one with odd characters put into it.
- **A history is read correctly, and the answer is printed correctly,** with the right spellings and
  names of dialects and changes, including the borrower on a loan's first row. Every line of the
  comparison and of `--words` is compared with a model's, on random histories. The rules on loans and
  splits are also tested from the file to the final words.
- **A spelling is read as the right sounds.** Its signs are dropped, and its dots move no syllable break,
  apart from the two exceptions above. The tests try every spelling of up to five characters, from
  three letters, the hyphen and the signs, and random histories with signs.
- **The mistakes under "What's refused" are refused, and what only resembles them is accepted.** The tests
  try short spellings, every order of up to five of a dozen declarations, and environments and
  arrangements of classes and sets with up to three items a side.
- **The limit is 1,000 sounds, and its refusal is prompt and rightly worded.** The tests try random
  histories on both sides of the limit.
- **Every mark is true, none is left out, and every separation has one.** They're held to a model, on
  generated changes and random histories. Where a change has several places in one rewritten stretch,
  the tests leave open which became which, but each of its rewrites has to have one possible past
  that's marked in full.
- **A trace picks out the right words, and agrees with the comparison and `--words`.** Every printed line
  is compared with a model's, on random histories. That covers grouping the rows by century, choosing
  between `<- separate` and `<- rejoin`, and the names and marks.
- **The Python divides syllables correctly,** and is given the history's vowels and onsets. None of the
  Python is proved.
