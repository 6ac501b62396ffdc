"""A model of the printed comparison, and the check of the built program against it."""

from .marks import true_marks
from .model import MODES, at_once, in_turn, name_in, phonology_of, read, spell
from .program import check_lines, printed_lines, run_program, vocabulary


def outcome(phonology, word, applied):
    names = ", ".join(change.name for change in dict.fromkeys(applied))
    return spell(phonology, word) + (f" ({names})" if names else "")


class Lineage:
    """One word's table. `notes` maps a century to its "<- separate" or "<- rejoin"."""

    def __init__(self, phonology, names, word):
        start = spell(phonology, word.sounds)
        arrival = "start" if word.arrival is None else f"{word.arrival} (loan)"
        self.names, self.title, self.separation = names, f"{start} '{word.gloss}'", None
        self.title_line = ([f"{self.title} in {names[-1][1]}"], [])
        self.arrival_line = ([arrival, word.first_dialect, start, start], [])
        self.century_lines, self.notes = [], {}
        one = other = word.sounds
        for century in sorted({change.century for change in word.changes}):
            changes = [change for change in word.changes if change.century == century]
            differed = one != other
            (one, steps), (other, applied) = in_turn(changes, one), at_once(changes, other)
            if not steps and not applied:
                continue
            row = [
                str(century),
                name_in(names, century),
                outcome(phonology, one, [step.change for step in steps]),
                outcome(phonology, other, applied),
            ]
            if differed != (one != other):
                self.notes[century] = "<- rejoin" if differed else "<- separate"
                row.append(self.notes[century])
            if one != other and self.separation is None:
                self.separation = century
            self.century_lines.append((row, true_marks(phonology, changes, steps)))
        self.final = {
            mode: [names[-1][1], spell(phonology, form), word.gloss]
            for mode, form in [("sequential", one), ("simultaneous", other)]
        }

    def lines(self):
        """Returns the cells of each line that's printed, and the marks that may come under it."""
        blank, heading = ([""], []), (["century", "dialect", *MODES], [])
        return [blank, self.title_line, heading, self.arrival_line, *self.century_lines]


def expected_lines(lineages):
    diverging = sorted((each for each in lineages if each.separation is not None), key=lambda each: each.separation)
    if not diverging:
        return [(["The two histories never separate."], [])]
    first = diverging[0]
    where = f"century {first.separation}, at {first.title} in {name_in(first.names, first.separation)}"
    return [
        ([f"The two histories separate in {where}."], []),
        ([f"Lineages that diverge: {len(diverging)} of {len(lineages)}."], []),
        *(line for lineage in diverging for line in lineage.lines()),
    ]


def check_comparison(history):
    """Holds both vocabularies and every line of the report to the model, and returns the report."""
    phonology = phonology_of(history)
    words, names = read(history, phonology)
    lineages = [Lineage(phonology, names[dialect], word) for dialect in words for word in words[dialect]]
    for mode in MODES:
        assert vocabulary(history, mode) == [lineage.final[mode] for lineage in lineages], history

    report = run_program(history)
    check_lines(report, expected_lines(lineages), history)
    for cells, marks in printed_lines(report):
        assert marks or cells[-1] != "<- separate", (cells, history)
    return report
