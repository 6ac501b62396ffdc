#!/usr/bin/env python3
"""Checks every line of the built program's report against a model, on random histories.

The model reads, matches and divides with the old module, so it shares no code with the report.
"""

import collections
import itertools
import random
import re
import sys

sys.dont_write_bytecode = True
from same_as_old import langsim, random_history, run_program, vocabulary

Word = collections.namedtuple("Word", "gloss sounds arrival first_dialect earlier changes")
Site = collections.namedtuple("Site", "start end new")
Step = collections.namedtuple("Step", "change site before after")


class Change(langsim.Rule):
    def __init__(self, text, dialect, century, phonology):
        self.name, _, rule = text.partition(":")
        self.dialect, self.century = dialect, century
        super().__init__(rule, phonology)

    def sites(self, word, first=0):
        found = ((at, self.replacement(word, at)) for at in range(first, len(word) + 1))
        return [Site(at, at + len(self.target), new) for at, new in found if new is not None]


def read(history, phonology):
    """Returns each dialect's words, and the names that it has had, with the century each began in."""
    words, names, past, century = {}, {}, {}, None
    for line in history.splitlines():
        match line.split():
            case ["language", original]:
                words[original], names[original], past[original] = [], [(None, original)], ()
            case ["century", number]:
                century = int(number)
            case ["word", spelling, *gloss]:
                words[original].append(Word(" ".join(gloss), phonology.read(spelling), None, original, (), []))
            case ["borrow", dialect, spelling, *gloss]:
                sounds = phonology.read(spelling)
                words[dialect].append(Word(" ".join(gloss), sounds, century, dialect, past[dialect], []))
            case ["change", dialect, *text]:
                change = Change(" ".join(text), dialect, century, phonology)
                past[dialect] += (change,)
                for word in words[dialect]:
                    word.changes.append(change)
            case ["split", dialect, "from", parent]:
                words[dialect] = [word._replace(changes=list(word.changes)) for word in words[parent]]
                names[dialect] = names[parent] + [(century, dialect)]
                past[dialect] = past[parent]
    return words, names


def name_in(names, century):
    return [name for since, name in names if since is None or since <= century][-1]


def spell(phonology, word):
    edges = [0, *phonology.breaks(word), len(word)]
    syllables = [word[start:end] for start, end in itertools.pairwise(edges)]
    return ".".join(("" if phonology.read("".join(s)) == s else "-").join(s) for s in syllables) or "∅"


def resume_at(site):
    return site.start + len(site.new) + (site.start == site.end)


def in_turn(changes, word):
    steps = []
    for change in changes:
        first = 0
        while sites := change.sites(word, first):
            site = sites[0]
            steps.append(Step(change, site, word, word[: site.start] + site.new + word[site.end :]))
            word, first = steps[-1].after, resume_at(site)
    return word, steps


def at_once(changes, word):
    """The even cells are gaps and the odd ones are sounds. Each goes to the first site that asks."""
    cells, applied = {}, []
    for change in changes:
        for site in change.sites(word):
            wanted = range(2 * site.start + 1, 2 * site.end) or [2 * site.start]
            if cells.keys().isdisjoint(wanted):
                cells |= dict.fromkeys(wanted, []) | {wanted[0]: site.new}
                applied.append(change)
    kept = lambda cell: [word[cell // 2]] if cell % 2 else []
    return [sound for cell in range(2 * len(word) + 1) for sound in cells.get(cell, kept(cell))], applied


def outcome(phonology, word, applied):
    names = ", ".join(change.name for change in dict.fromkeys(applied))
    return spell(phonology, word) + (f" ({names})" if names else "")


def places(change, word, first, rewrite, end):
    """Maps each site's start to its place: so far from one end of the word, or within the rewrite."""
    margin = not change.target and (rewrite.start == rewrite.end or not rewrite.new)
    return {
        site.start: ("left", site.start) if site.end + margin <= rewrite.start
        else ("right", len(word) - site.start) if site.start - margin >= end
        else "within"
        for site in change.sites(word, first)
    }


def around(step, change):
    """The places that a change had still to come to just before a step, and just after it."""
    site, own = step.site, step.change is change
    return (
        places(change, step.before, site.start + 1 if own else 0, site, site.end),
        places(change, step.after, resume_at(site) if own else 0, site, site.start + len(site.new)),
    )


def is_used(steps, change, start):
    if not any(step.change is change for step in steps):
        return False
    if steps[0].change is change and steps[0].site.start == start:
        return True
    before, after = around(steps[0], change)
    return any(place == before.get(start) and is_used(steps[1:], change, at) for at, place in after.items())


def is_surely_used(steps, change, start):
    """Where a place has several sites, this has to hold whichever of them became which."""
    if not any(step.change is change for step in steps):
        return False
    if steps[0].change is change and steps[0].site.start == start:
        return True
    before, after = around(steps[0], change)
    heirs = [at for at, place in after.items() if place == before[start]]
    none_lost = len(heirs) >= list(before.values()).count(before[start])
    return none_lost and all(is_surely_used(steps[1:], change, at) for at in heirs)


def overlaps(site, start, end):
    return site.start == site.end == start == end or (start < site.end and site.start < end)


def true_marks(phonology, changes, steps):
    """Yields each with whether it's owed, which it is if it's true whichever site became which."""
    for n, step in enumerate(steps):
        rewrite = f"{spell(phonology, step.before)} > {spell(phonology, step.after)}"
        later = steps[n + 1 :]
        for change in changes[changes.index(step.change) :]:
            before, after = around(step, change)
            had, has = collections.Counter(before.values()), collections.Counter(after.values())
            used = {place for at, place in after.items() if is_used(later, change, at)}
            sure = collections.Counter(place for at, place in after.items() if is_surely_used(later, change, at))
            untouched = had["within"] - sum(overlaps(step.site, at, at + len(change.target)) for at in before)
            effects = {
                "blocked": (had - has, True),
                "enabled": (used & set(has - had), sure - had),
                "overlapped": (
                    "within" in had and "within" in used,
                    (had & has)["within"] > untouched + (has - sure)["within"],
                ),
            }
            affected = "itself" if change is step.change else change.name
            for effect, (is_true, is_owed) in effects.items():
                if is_true:
                    yield f"{step.change.name} {effect} {affected}: {rewrite}", is_owed


class Lineage:
    """`lines` has the cells of each line that's printed, and the marks that may come under it."""

    def __init__(self, phonology, names, word):
        start = spell(phonology, word.sounds)
        arrival = "start" if word.arrival is None else f"{word.arrival} (loan)"
        self.names, self.title, self.separation = names, f"{start} '{word.gloss}'", None
        self.lines = [
            ([""], []),
            ([f"{self.title} in {names[-1][1]}"], []),
            (["century", "dialect", "sequential", "simultaneous"], []),
            ([arrival, word.first_dialect, start, start], []),
        ]
        one = other = word.sounds
        for century in sorted({change.century for change in word.changes}):
            changes = [change for change in word.changes if change.century == century]
            differed = one != other
            (one, steps), (other, applied) = in_turn(changes, one), at_once(changes, other)
            if not steps and not applied:
                continue
            row = [
                str(century),
                name_in(names, century),
                outcome(phonology, one, [step.change for step in steps]),
                outcome(phonology, other, applied),
            ]
            if differed != (one != other):
                row.append("<- rejoin" if differed else "<- separate")
            if one != other and self.separation is None:
                self.separation = century
            self.lines.append((row, true_marks(phonology, changes, steps)))
        self.final = {
            mode: [names[-1][1], spell(phonology, form), word.gloss]
            for mode, form in [("sequential", one), ("simultaneous", other)]
        }


def expected_lines(lineages):
    diverging = sorted((each for each in lineages if each.separation is not None), key=lambda each: each.separation)
    if not diverging:
        return [(["The two histories never separate."], [])]
    first = diverging[0]
    where = f"century {first.separation}, at {first.title} in {name_in(first.names, first.separation)}"
    return [
        ([f"The two histories separate in {where}."], []),
        ([f"Lineages that diverge: {len(diverging)} of {len(lineages)}."], []),
        *(line for lineage in diverging for line in lineage.lines),
    ]


def printed_lines(report):
    lines = []
    for line in report.splitlines():
        if line.startswith("    * "):
            lines[-1][1].append(line.removeprefix("    * "))
        else:
            lines.append((re.split("  +", line.strip()), []))
    return lines


def check(history):
    """Returns the report."""
    phonology = langsim.run(history).phonology
    words, names = read(history, phonology)
    lineages = [Lineage(phonology, names[dialect], word) for dialect in words for word in words[dialect]]
    for mode in ["sequential", "simultaneous"]:
        assert vocabulary(history, mode) == [lineage.final[mode] for lineage in lineages], history

    report = run_program(history)
    for (cells, marks), (expected, true) in zip(printed_lines(report), expected_lines(lineages), strict=True):
        true = dict(true)
        assert cells == expected, (cells, expected, history)
        assert set(filter(true.get, true)) <= set(marks) <= set(true), (marks, true, history)
        assert marks or cells[-1] != "<- separate", (cells, history)
    return report


def crowded_history(seed):
    """It has few sounds and loose environments, so that changes often meet and lineages often tie."""
    rng = random.Random(seed)
    word = lambda: "".join(rng.choices("aetr", k=rng.randint(1, 6)))
    side = lambda: rng.choice(["", "", "", "V", "C", "e", "t", "#", ".", "V . C"])
    rewrites = [
        "a > e", "{a e} > {e a}", "r > t", "C > a", "V > 0", "C V > 0", "0 > e", "t > r e t", "V V > e",
        "C C > t", "t r > r t",
    ]
    lines = ["vowels a e", "consonants t r", "onsets tr", "language D0"]
    lines += [f"word {word()} word {n}" for n in range(6)]
    dialects = ["D0"]
    for century in [-2, 0, 1, 10]:
        lines.append(f"century {century}")
        for n in range(rng.randint(0, 6)):
            dialect, roll = rng.choice(dialects), rng.random()
            if roll < 0.1:
                dialects.append(f"D{len(dialects)}")
                lines.append(f"split {dialects[-1]} from {dialect}")
            elif roll < 0.25:
                lines.append(f"borrow {dialect} {word()} loan {century}.{n}")
            else:
                lines.append(f"change {dialect} rule {century}.{n}: {rng.choice(rewrites)} / {side()} _ {side()}")
    return "\n".join(lines) + "\n"


def branching_history(seed):
    """It has loans and splits in any order, and ends with changes that make every lineage diverge."""
    rng = random.Random(seed)
    lines = ["vowels a e", "consonants t d", "language D0", "word ade native", "century 0"]
    dialects = ["D0"]
    for n in range(1, 16):
        dialect, roll = rng.choice(dialects), rng.random()
        if roll < 0.4:
            dialects.append(f"D{len(dialects)}")
            lines.append(f"split {dialects[-1]} from {dialect}")
        elif roll < 0.8:
            lines.append(f"borrow {dialect} ade loan {n}")
        else:
            lines.append(f"century {n}")
    for dialect in dialects:
        lines += [f"change {dialect} apocope: e > 0 / _ #", f"change {dialect} devoicing: d > t / _ #"]
    return "\n".join(lines) + "\n"


if __name__ == "__main__":
    histories = [crowded_history(seed) for seed in range(40)]
    histories += [random_history(seed, words=100, centuries=8) for seed in range(5)]
    histories += [branching_history(seed) for seed in range(10)]
    reports = "".join(map(check, histories))
    for case in ["enabled", "blocked", "overlapped", "itself", "<- rejoin", "(loan)", "∅", "in D2"]:
        assert case in reports, f"no history showed {case}"
