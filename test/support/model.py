"""A slow model of the two modes.

It reads, matches and divides with the old module, so it shares no code with the program's rewriting.
"""

import collections
import itertools

from .old import langsim

LIMIT = 1000
MODES = ["sequential", "simultaneous"]

Word = collections.namedtuple("Word", "gloss sounds arrival first_dialect earlier changes")
Site = collections.namedtuple("Site", "start end new")
Step = collections.namedtuple("Step", "change site before after")


class Change(langsim.Rule):
    def __init__(self, text, dialect, century, phonology):
        self.name, _, rule = text.partition(":")
        self.dialect, self.century = dialect, century
        super().__init__(rule, phonology)

    def sites(self, word, first=0):
        found = ((at, self.replacement(word, at)) for at in range(first, len(word) + 1))
        return [Site(at, at + len(self.target), new) for at, new in found if new is not None]


def phonology_of(history):
    return langsim.run(history.partition("\ncentury")[0]).phonology


def read(history, phonology):
    """Returns each dialect's words, and the names that it has had, with the century each began in."""
    words, names, past, century = {}, {}, {}, None
    for line in history.splitlines():
        match line.split():
            case ["language", original]:
                words[original], names[original], past[original] = [], [(None, original)], ()
            case ["century", number]:
                century = int(number)
            case ["word", spelling, *gloss]:
                words[original].append(Word(" ".join(gloss), phonology.read(spelling), None, original, (), []))
            case ["borrow", dialect, spelling, *gloss]:
                sounds = phonology.read(spelling)
                words[dialect].append(Word(" ".join(gloss), sounds, century, dialect, past[dialect], []))
            case ["change", dialect, *text]:
                change = Change(" ".join(text), dialect, century, phonology)
                past[dialect] += (change,)
                for word in words[dialect]:
                    word.changes.append(change)
            case ["split", dialect, "from", parent]:
                words[dialect] = [word._replace(changes=list(word.changes)) for word in words[parent]]
                names[dialect] = names[parent] + [(century, dialect)]
                past[dialect] = past[parent]
    return words, names


def name_in(names, century):
    return [name for since, name in names if since is None or since <= century][-1]


def spell(phonology, word):
    edges = [0, *phonology.breaks(word), len(word)]
    syllables = [word[start:end] for start, end in itertools.pairwise(edges)]
    return ".".join(("" if phonology.read("".join(s)) == s else "-").join(s) for s in syllables) or "∅"


def overlaps(site, start, end):
    return site.start == site.end == start == end or (start < site.end and site.start < end)


def resume_at(site):
    return site.start + len(site.new) + (site.start == site.end)


def in_turn(changes, word):
    steps = []
    for change in changes:
        first = 0
        while sites := change.sites(word, first):
            site = sites[0]
            steps.append(Step(change, site, word, word[: site.start] + site.new + word[site.end :]))
            word, first = steps[-1].after, resume_at(site)
    return word, steps


def at_once(changes, word):
    """The even cells are gaps and the odd ones are sounds. Each goes to the first site that asks."""
    cells, applied = {}, []
    for change in changes:
        for site in change.sites(word):
            wanted = range(2 * site.start + 1, 2 * site.end) or [2 * site.start]
            if cells.keys().isdisjoint(wanted):
                cells |= dict.fromkeys(wanted, []) | {wanted[0]: site.new}
                applied.append(change)
    kept = lambda cell: [word[cell // 2]] if cell % 2 else []
    return [sound for cell in range(2 * len(word) + 1) for sound in cells.get(cell, kept(cell))], applied


def run_within_limit(word, mode):
    """Returns the century in which a word first passes the limit, or None, and its sounds by then."""
    sounds = list(word.sounds)
    for century, changes in itertools.groupby(word.changes, lambda change: change.century):
        if mode == "sequential":
            for change in changes:
                change.rewrite(sounds)
                if len(sounds) > LIMIT:
                    return century, sounds
        else:
            sounds, _ = at_once(changes, sounds)
            if len(sounds) > LIMIT:
                return century, sounds
    return None, sounds
