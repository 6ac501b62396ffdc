#!/usr/bin/env python3
"""Checks that the built program refuses to compare or list just the histories in which a word gets too long."""

import collections
import sys

sys.dont_write_bytecode = True
from support.comparison import check_comparison
from support.histories import history_near_limit
from support.model import phonology_of, read, run_within_limit, spell
from support.program import refusal, vocabulary


def check_listed_or_refused(history, mode):
    """Returns what a refusal would say of each word that gets too long in this mode."""
    phonology = phonology_of(history)
    words, _ = read(history, phonology)
    rows, excesses = [], []
    for dialect in words:
        for word in words[dialect]:
            century, sounds = run_within_limit(word, mode)
            rows.append([dialect, spell(phonology, sounds), word.gloss])
            if century is not None:
                excesses.append((str(century), mode, word.gloss, dialect))
    if excesses:
        assert refusal(history, "--words", mode) == excesses[0], (excesses, history)
    else:
        assert vocabulary(history, mode) == rows, (mode, history)
    return excesses


def check_whole_or_refused(history):
    """Returns the mode for which the comparison was refused, or "whole"."""
    excesses = check_listed_or_refused(history, "sequential") + check_listed_or_refused(history, "simultaneous")
    if not excesses:
        check_comparison(history)
        return "whole"
    named = refusal(history)
    assert named in excesses, (named, excesses, history)
    return named[1]


def check_refused_at_once(history, mode, gloss):
    assert refusal(history) == refusal(history, "--words", mode) == ("1", mode, gloss, "D0")


def check_sudden_growth():
    """One change would make 500,000 sounds, which it would take minutes to divide into syllables."""
    top = "vowels a e\nconsonants t r s\nlanguage D0\n"
    start = f"{top}word a{'t' * 500}a cluster\ncentury 1\n"
    growth = f"change D0 growth: 0 > {'s ' * 1000} / t _"
    check_refused_at_once(start + growth, "sequential", "cluster")
    check_refused_at_once(start + "change D0 blocker: t > r\n" + growth, "simultaneous", "cluster")

    # Here the word would be divided again after each of the turn's rewrites.
    start = f"{top}word {'ta' * 500} syllables\ncentury 1\n"
    check_refused_at_once(start + f"change D0 growth: a > {'e ' * 1000} / _ .", "sequential", "syllables")


if __name__ == "__main__":
    outcomes = collections.Counter(check_whole_or_refused(history_near_limit(seed)) for seed in range(80))
    assert outcomes.keys() == {"whole", "sequential", "simultaneous"}, outcomes
    check_sudden_growth()
