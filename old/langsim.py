"""The class's older language-change simulator.

It holds each dialect's vocabulary, divides words into syllables, and rewrites them in place from
left to right. A word is a list of sounds, since one sound may be spelled with several letters.

    python3 old/langsim.py HISTORY

prints the vocabulary at the end of a history. It takes for granted that the history is valid.
"""

import copy
import re
import sys

NOTHING = (["0"], ["∅"])


def syllable_breaks(word, vowels, onsets):
    """Returns the positions at which the second and later syllables of a word begin.

    Each vowel makes one syllable, and takes the longest onset that it can. Any one consonant can be
    an onset, and so can the clusters in `onsets`, a set of tuples.
    """
    nuclei = [at for at, sound in enumerate(word) if sound in vowels]
    breaks = []
    for previous, nucleus in zip(nuclei, nuclei[1:]):
        start = previous + 1
        while nucleus - start > 1 and tuple(word[start:nucleus]) not in onsets:
            start += 1
        breaks.append(start)
    return breaks


class Phonology:
    """The sounds, their classes and the onsets, which all dialects share."""

    def __init__(self):
        self.classes = {"V": [], "C": []}
        self.onsets = set()

    def read(self, spelling):
        """Cuts a spelling into sounds, longest first. A hyphen keeps two sounds apart."""
        sounds = sorted(self.classes["V"] + self.classes["C"], key=len, reverse=True)
        return re.findall("|".join(map(re.escape, sounds)), spelling)

    def breaks(self, word):
        return syllable_breaks(word, self.classes["V"], self.onsets)


class Rule:
    """A sound change, such as "{p t k} > {b d g} / V _ V"."""

    def __init__(self, text, phonology):
        self.phonology = phonology
        rewrite, _, environment = text.partition("/")
        target, _, result = rewrite.partition(">")
        before, _, after = environment.partition("_")
        self.target, self.result, self.before, self.after = map(
            self.read_items, (target, result, before, after)
        )

    def read_items(self, text):
        """Each item is "#", "." or a list of the sounds that it stands for."""
        if text.split() in NOTHING:
            return []
        items = []
        for token in re.findall(r"\{[^}]*\}|[#.]|[^\s{}#.]+", text):
            if token in ("#", "."):
                items.append(token)
            else:
                names = token.strip("{}").split()
                items.append([s for name in names for s in self.phonology.classes.get(name, [name])])
        return items

    def fits(self, items, word, at, edge):
        """`edge` is the end of the word that these items face: 0 or its length."""
        for item in items:
            if item == "#":
                if at != edge:
                    return False
            elif item == ".":
                if not word or at not in [edge, *self.phonology.breaks(word)]:
                    return False
            elif at < len(word) and word[at] in item:
                at += 1
            else:
                return False
        return True

    def replacement(self, word, at):
        """Returns what the target at this position turns into, or None if it stays as it is."""
        start = at - sum(isinstance(item, list) for item in self.before)
        if start < 0 or not self.fits(self.before, word, start, edge=0):
            return None
        if not self.fits(self.target + self.after, word, at, edge=len(word)):
            return None
        old = word[at : at + len(self.target)]
        new = [
            sounds[0] if len(sounds) == 1 else sounds[self.target[i].index(old[i])]
            for i, sounds in enumerate(self.result)
        ]
        return None if new == old else new

    def rewrite(self, word):
        """Rewrites a word in place, so that each position sees what was done to its left."""
        at = 0
        while at <= len(word):
            new = self.replacement(word, at)
            if new is None:
                at += 1
                continue
            word[at : at + len(self.target)] = new
            at += len(new)
            if not self.target:
                at += 1  # Or an insertion could fill the same gap forever.


class Simulator:
    def __init__(self):
        self.phonology = Phonology()
        self.dialects = {}  # Each is a list of (gloss, word).

    def add_word(self, dialect, spelling, *gloss):
        self.dialects[dialect].append((" ".join(gloss), self.phonology.read(spelling)))

    def change(self, dialect, text):
        rule = Rule(text, self.phonology)
        for _, word in self.dialects[dialect]:
            rule.rewrite(word)

    def split(self, dialect, parent):
        self.dialects[dialect] = copy.deepcopy(self.dialects[parent])

    def do(self, line):
        """Carries out one line of a history. Centuries and comments mean nothing here."""
        classes = self.phonology.classes
        match line.split():
            case ["vowels", *sounds]:
                classes["V"] += sounds
            case ["consonants", *sounds]:
                classes["C"] += sounds
            case ["class", name, "=", *members]:
                classes[name] = [s for member in members for s in classes.get(member, [member])]
            case ["onsets", *clusters]:
                self.phonology.onsets.update(tuple(self.phonology.read(c)) for c in clusters)
            case ["language", name]:
                self.dialects[name] = []
            case ["word", *entry]:
                self.add_word(next(iter(self.dialects)), *entry)
            case ["borrow", dialect, *entry]:
                self.add_word(dialect, *entry)
            case ["change", dialect, *_]:
                self.change(dialect, " ".join(line.split()[2:]).partition(":")[2])
            case ["split", dialect, "from", parent]:
                self.split(dialect, parent)

    def vocabulary(self):
        """Returns (dialect, gloss, sounds) for every word."""
        return [(name, *entry) for name, words in self.dialects.items() for entry in words]


def run(history):
    simulator = Simulator()
    for line in history.split("\n"):
        simulator.do(line)
    return simulator


if __name__ == "__main__":
    with open(sys.argv[1], encoding="utf-8-sig") as file:
        for dialect, gloss, word in run(file.read()).vocabulary():
            print(dialect, gloss, " ".join(word), sep="\t")
