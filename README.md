# Sound Changes in Step

`soundstep` runs the history of an invented language twice, and finds the century and the word at
which the two runs separate.

- **Sequential** mode applies each change in turn, from left to right, and every rewrite sees the
  ones before it. That's what the class's old Python module, old/langsim.py, does.
- **Simultaneous** mode matches all of a century's changes against the word as it was when the
  century began, and applies them at once.

The rewriting is in Stet. Syllables are still divided by the old module, which runs in a sandbox.

## Running it
Building needs Python 3.11 and a C compiler. Keep the folder soundstep.foreign beside the program.

    stet build -o tmp/soundstep
    tmp/soundstep examples/talu.history                       # compares the two modes
    tmp/soundstep examples/talu.history --words sequential    # lists the final vocabulary
    tmp/soundstep --words simultaneous < examples/talu.history
    python3 old/langsim.py examples/talu.history              # runs the old module alone

The comparison begins like this, and examples/talu.report has the rest.

    The two histories separate in century 2, at lu.pe 'wolf' in Talu.
    Lineages that diverge: 5 of 21.

    lu.pe 'wolf' in Talu
      century  dialect  sequential                simultaneous
      start    Talu     lu.pe                     lu.pe
      1        Talu     lu.be (lenition)          lu.be (lenition)
      2        Talu     lup (apocope, devoicing)  lub (apocope)     <- separate
        * apocope enabled devoicing: lu.be > lub
      5        Talu     lup                       lup (devoicing)   <- rejoin

A line with a `*` shows a rewrite in the sequential run that mattered to a later one in its century.
It **enabled** a change (feeding), **blocked** one (bleeding), or **overlapped** one, which then
rewrote the same place again.

The exit code is 0 whether or not the runs separate, 1 for a mistake in the history, 2 for a wrong
option or unreadable input, and 3 if the output was lost.

## Writing a history
A history is UTF-8 text, and things happen in the order that they're written. A line that begins
with `#` is a comment. The first four kinds of line come before `language`, and the rest after it.

| Line | What it does |
|-|-|
| `vowels a e aː` | Declares vowels, which make up the class `V`. |
| `consonants p t tʃ` | Declares consonants, which make up the class `C`. |
| `class Stop = p t k` | Names a row of sounds or earlier classes. |
| `onsets pr tr` | Lets these clusters begin a syllable, as any one consonant can. |
| `language Talu` | Names the original language. |
| `word lupe wolf` | Adds a word and its gloss, before the first century. |
| `century 2` | Begins a century, which has to be later than the last. It may be negative. |
| `change Talu apocope: e > 0 / _ #` | Applies a named change in one dialect. |
| `borrow Talu sukate sugar` | Adds a word to one dialect. |
| `split Coast from Talu` | Starts a dialect as a copy of another, which goes on too. |

A spelling is cut into the longest sounds that fit, and a hyphen keeps two apart, as in `t-ʃa`.

A change is `TARGET > RESULT / BEFORE _ AFTER`, and the part from the `/` on is optional. Each part
is a row of sounds, classes and sets such as `{p t k}`, with spaces between them. `0` or `∅` is an
empty target or result. In the environment, `#` is a word's edge and `.` is a syllable's. A class or
a set in the result pairs up, sound by sound, with the one at the same position in the target, as in
`{p t k} > {b d g} / V _ V`.

## What's proved, and what's tested
**Proved**, for every input:
- In the list of changes that's kept for each word, a borrowed word starts with none, and never has
  one from a century before its arrival. A new change is added for every word of its dialect.
- A new dialect starts with its parent's words and changes. Adding a change or a word to one dialect
  leaves every other dialect exactly as it was.
- Simultaneous mode only chooses rewrites that match the word as the century found it, and never two
  that share a sound or a gap. It passes one over only for an overlapping one from the same change
  or an earlier one.
- In sequential mode, a change can't keep feeding itself: it rewrites a word of n sounds at most
  n + 1 times.
- Among the traced lineages, every one whose two forms ever differ is selected for the report, and
  none differs in a century before the one that's put first.

**Only tested:**
- That sequential mode matches the old module. It's compared word for word on generated histories,
  and on random ones of up to 1,000 words and 20 centuries.
- Reading a history, deciding whether a change matches, making the chosen rewrites, tracing each word
  through its list of changes, and printing. So the rules on loans and splits are also tested from
  the file to the final words, in both modes.
- The marks, and that every separation has one.
- All of the Python.

**Checked on every call:** the syllable breaks that Python returns are in order and inside the word,
and a word's syllables are never used between a rewrite and its next division.
