#!/usr/bin/env python3
"""Runs large random histories through the built program and the old module, and compares each word."""

import re
import sys

sys.dont_write_bytecode = True
from support.histories import random_history, with_signs
from support.old import langsim
from support.program import run_program, vocabulary


def check_same_as_old(history):
    old = langsim.run(history)
    rows = vocabulary(history, "sequential")
    for (dialect, spelling, gloss), expected in zip(rows, old.vocabulary(), strict=True):
        syllables = [old.phonology.read(syllable) for syllable in spelling.split(".")]
        word = sum(syllables, [])
        assert (dialect, gloss, word) == expected, (dialect, gloss, word, expected)
        breaks = [sum(map(len, syllables[:n])) for n in range(1, len(syllables))]
        assert breaks == old.phonology.breaks(word), spelling
    check_separations_shown(run_program(history), rows, vocabulary(history, "simultaneous"))


def check_separations_shown(report, sequential, simultaneous):
    """Every word that ends with two forms has a lineage, and every separation has a mark under it."""
    shown = set(re.findall(r"^\S+ '(.*)' in (\w+)$", report, re.MULTILINE))
    for (dialect, spelling, gloss), (_, other, _) in zip(sequential, simultaneous, strict=True):
        assert spelling == other or (gloss, dialect) in shown, (dialect, gloss)
    assert report.count("<- separate\n") == report.count("<- separate\n    * ") >= len(shown)


if __name__ == "__main__":
    for seed in range(20):
        check_same_as_old(random_history(seed, words=40, centuries=6))
        check_same_as_old(with_signs(random_history(seed, words=40, centuries=6), seed))
    check_same_as_old(random_history(20, words=1000, centuries=20))
