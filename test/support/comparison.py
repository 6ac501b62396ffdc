"""A model of the printed comparison, and the check of the built program against it."""

from .marks import true_marks
from .model import MODES, at_once, in_turn, name_in, phonology_of, read, spell
from .program import printed_lines, run_program, vocabulary


def outcome(phonology, word, applied):
    names = ", ".join(change.name for change in dict.fromkeys(applied))
    return spell(phonology, word) + (f" ({names})" if names else "")


class Lineage:
    """`lines` has the cells of each line that's printed, and the marks that may come under it."""

    def __init__(self, phonology, names, word):
        start = spell(phonology, word.sounds)
        arrival = "start" if word.arrival is None else f"{word.arrival} (loan)"
        self.names, self.title, self.separation = names, f"{start} '{word.gloss}'", None
        self.lines = [
            ([""], []),
            ([f"{self.title} in {names[-1][1]}"], []),
            (["century", "dialect", "sequential", "simultaneous"], []),
            ([arrival, word.first_dialect, start, start], []),
        ]
        one = other = word.sounds
        for century in sorted({change.century for change in word.changes}):
            changes = [change for change in word.changes if change.century == century]
            differed = one != other
            (one, steps), (other, applied) = in_turn(changes, one), at_once(changes, other)
            if not steps and not applied:
                continue
            row = [
                str(century),
                name_in(names, century),
                outcome(phonology, one, [step.change for step in steps]),
                outcome(phonology, other, applied),
            ]
            if differed != (one != other):
                row.append("<- rejoin" if differed else "<- separate")
            if one != other and self.separation is None:
                self.separation = century
            self.lines.append((row, true_marks(phonology, changes, steps)))
        self.final = {
            mode: [names[-1][1], spell(phonology, form), word.gloss]
            for mode, form in [("sequential", one), ("simultaneous", other)]
        }


def expected_lines(lineages):
    diverging = sorted((each for each in lineages if each.separation is not None), key=lambda each: each.separation)
    if not diverging:
        return [(["The two histories never separate."], [])]
    first = diverging[0]
    where = f"century {first.separation}, at {first.title} in {name_in(first.names, first.separation)}"
    return [
        ([f"The two histories separate in {where}."], []),
        ([f"Lineages that diverge: {len(diverging)} of {len(lineages)}."], []),
        *(line for lineage in diverging for line in lineage.lines),
    ]


def check_comparison(history):
    """Holds both vocabularies and every line of the report to the model, and returns the report."""
    phonology = phonology_of(history)
    words, names = read(history, phonology)
    lineages = [Lineage(phonology, names[dialect], word) for dialect in words for word in words[dialect]]
    for mode in MODES:
        assert vocabulary(history, mode) == [lineage.final[mode] for lineage in lineages], history

    report = run_program(history)
    for (cells, marks), (expected, true) in zip(printed_lines(report), expected_lines(lineages), strict=True):
        true = dict(true)
        assert cells == expected, (cells, expected, history)
        assert set(filter(true.get, true)) <= set(marks) <= set(true), (marks, true, history)
        assert marks or cells[-1] != "<- separate", (cells, history)
    return report
