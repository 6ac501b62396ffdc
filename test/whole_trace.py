#!/usr/bin/env python3
"""Checks every line of the built program's traces against a model, on random histories.

The model rewrites with the old module, so it shares no code with the trace.
"""

import collections
import itertools
import re
import sys

sys.dont_write_bytecode = True
from support.comparison import Lineage
from support.histories import branching_history, crowded_history, history_near_limit, random_history
from support.marks import true_marks
from support.model import MODES, at_once, in_turn, overlaps, phonology_of, read, run_within_limit, spell
from support.program import check_lines, printed_lines, refusal, run_program, vocabulary

Form = collections.namedtuple("Form", "sounds maker")


def alone(change, sounds):
    rewritten = list(sounds)
    change.rewrite(rewritten)
    return rewritten


def fits(change, sounds):
    return alone(change, sounds) != sounds


def centuries(word):
    return [list(group) for _, group in itertools.groupby(word.changes, lambda change: change.century)]


def winners(changes, sounds):
    """Returns each rewrite that simultaneous mode makes, with its change."""
    won = []
    for change in changes:
        for site in change.sites(sounds):
            if not any(overlaps(other, site.start, site.end) for _, other in won):
                won.append((change, site))
    return won


def column(phonology, word, mode):
    """Maps each change to its cell, and to the latest form once its row is done."""
    forms, seen, cells, latest = [Form(word.sounds, None)], {}, {}, {}
    for changes in centuries(word):
        first = len(forms) - 1
        won = winners(changes, forms[first].sounds)
        for n, change in enumerate(changes):
            seen[change] = len(forms) - 1 if mode == "sequential" else first
            saw = forms[seen[change]].sounds
            if fits(change, saw):
                if mode == "sequential":
                    forms.append(Form(alone(change, saw), change))
                elif change in dict(won):
                    forms.append(Form(at_once(changes[: n + 1], saw)[0], change))
                else:
                    sites = change.sites(saw)
                    rivals = [rival for rival, at in won if any(overlaps(site, at.start, at.end) for site in sites)]
                    cells[change] = f"- (lost to {min(rivals, key=changes.index).name})"
                cells.setdefault(change, spell(phonology, forms[-1].sounds))
            latest[change] = forms[-1].sounds

    for change in set(word.changes) - set(cells):
        fitting = [n for n, form in enumerate(forms) if fits(change, form.sounds)]
        reasons = [f"too late: {forms[n + 1].maker.name}" for n in fitting if n < seen[change]][-1:]
        reasons += [f"too early: {forms[n].maker.name}" for n in fitting if n > seen[change]][:1]
        cells[change] = f"- ({', '.join(reasons)})" if reasons else "-"
    return cells, latest


def expected_table(phonology, names, word):
    """Returns the cells of each line, and the marks that may come under it."""
    # A trace has the comparison's title and first row, and its notes are in the same centuries.
    compared = Lineage(phonology, names, word)
    row_of = lambda change, *cells: [str(change.century), change.dialect, change.name, *cells]
    missed = [change for change in word.earlier if fits(change, word.sounds)]
    lines = [
        compared.title_line,
        (["century", "dialect", "change", *MODES], []),
        *((row_of(change, "- (before the loan)", "- (before the loan)"), []) for change in missed),
        compared.arrival_line,
    ]
    (one, one_form), (other, other_form) = (column(phonology, word, mode) for mode in MODES)
    form, differed = word.sounds, False
    for changes in centuries(word):
        rows, turns = [], {}
        for change in changes:
            if (one[change], other[change]) != ("-", "-"):
                rows.append(row_of(change, one[change], other[change]))
                differs = one_form[change] != other_form[change]
                if differs != differed:
                    turns["<- separate" if differs else "<- rejoin"] = rows[-1]
                differed = differs
        if note := compared.notes.get(changes[0].century):
            turns[note].append(note)
        form, steps = in_turn(changes, form)
        lines += [(row, true_marks(phonology, changes, steps) if row is rows[-1] else []) for row in rows]
    return lines


def check_trace(history, phonology, gloss, dialect=None):
    """Returns the trace."""
    words, names = read(history, phonology)
    traced = [(name, word) for name in words for word in words[name] if word.gloss == gloss and dialect in (None, name)]
    options = ["--trace", gloss] + (["--dialect", dialect] if dialect else [])
    for name, word in traced:
        if excesses := [(century, mode) for mode in MODES if (century := run_within_limit(word, mode)[0]) is not None]:
            century, mode = min(excesses)
            assert refusal(history, *options) == (str(century), mode, gloss, name), history
            return "refused"

    trace = run_program(history, *options)
    for table, (name, word) in zip(trace.split("\n\n"), traced, strict=True):
        check_lines(table, expected_table(phonology, names[name], word), history)
    return trace


def century_ends(table):
    """Maps each century in which a printed table's forms change to its last forms, its note and its marks."""
    ends, forms = {}, None
    for cells, marks in printed_lines(table)[2:]:
        note = cells.pop() if cells[-1].startswith("<- ") else ""
        shown = [cell.split()[0] for cell in cells[-2:]]
        forms = [old if new == "-" else new for old, new in zip(forms or shown, shown)]
        if shown != ["-", "-"] or cells[0] in ends:
            ends[cells[0]] = (forms, note or ends.get(cells[0], ("", ""))[1], marks)
    return ends


def check_agreement(history, traces):
    """Holds the traces to the program's other outputs. The history's glosses are all different."""
    tables = {table.splitlines()[0]: table for trace in traces for table in trace.split("\n\n")}
    for table in run_program(history).split("\n\n")[1:]:
        assert century_ends(tables[table.splitlines()[0]]) == century_ends(table), (table, history)
    last = {title.partition(" ")[2]: [*century_ends(table).values()][-1][0] for title, table in tables.items()}
    for at, mode in enumerate(MODES):
        for dialect, spelling, gloss in vocabulary(history, mode):
            assert last[f"'{gloss}' in {dialect}"][at] == spelling, (gloss, history)


def check_each_gloss(history):
    glosses = re.findall(r"^(?:word|borrow \S+) \S+ (.*)$", history, re.MULTILINE)
    return [check_trace(history, phonology_of(history), gloss) for gloss in glosses]


def check_as_one_gloss(history):
    """Gives every word the same gloss, so that one run traces them all."""
    history = re.sub(r"^((?:word|borrow \S+) \S+) .*$", r"\1 the same", history, flags=re.MULTILINE)
    last_dialect = re.findall(r"^(?:language|split) (\S+)", history, re.MULTILINE)[-1]
    return [check_trace(history, phonology_of(history), "the same", dialect) for dialect in [None, last_dialect]]


if __name__ == "__main__":
    traces = []
    for history in map(crowded_history, range(40, 50)):
        check_agreement(history, check_each_gloss(history))
    for history in map(history_near_limit, range(8)):
        traces += check_each_gloss(history)
    histories = [crowded_history(seed) for seed in range(40)] + [branching_history(seed) for seed in range(5)]
    for history in histories + [random_history(seed, words=30, centuries=8) for seed in range(3)]:
        traces += check_as_one_gloss(history)
    for case in ["lost to", "(too late", "(too early", ", too early", "before the loan", "<- rejoin", "∅", "refused"]:
        assert any(case in trace for trace in traces), f"no history showed {case}"
