#!/usr/bin/env python3
"""Checks that the built program refuses to compare or list just the histories in which a word gets too long."""

import collections
import itertools
import os
import random
import re
import subprocess
import sys

sys.dont_write_bytecode = True
from same_as_old import vocabulary
from whole_report import at_once, check, langsim, read, spell

LIMIT = 1000
TOP = ["vowels a e", "consonants t r s", "language D0"]


def refusal(history, *options):
    """Returns the century, mode, gloss and dialect that the message names."""
    command = [os.environ["PROGRAM"], *options]
    run = subprocess.run(command, input=history, capture_output=True, encoding="utf-8", timeout=30)
    assert (run.returncode, run.stdout) == (1, ""), (run.returncode, history)
    return re.search(r"century (\S+) of (\w+) mode, '(.*)' in (\w+)", run.stderr).groups()


def follow(word, mode):
    """Returns the century in which a word first passes the limit, or None, and its sounds by then."""
    sounds = list(word.sounds)
    for century, changes in itertools.groupby(word.changes, lambda change: change.century):
        if mode == "sequential":
            for change in changes:
                change.rewrite(sounds)
                if len(sounds) > LIMIT:
                    return century, sounds
        else:
            sounds, _ = at_once(changes, sounds)
            if len(sounds) > LIMIT:
                return century, sounds
    return None, sounds


def check_listed_or_refused(history, mode):
    """Returns what a refusal would say of each word that gets too long in this mode."""
    phonology = langsim.run("\n".join(TOP)).phonology
    words, _ = read(history, phonology)
    rows, excesses = [], []
    for dialect in words:
        for word in words[dialect]:
            century, sounds = follow(word, mode)
            rows.append([dialect, spell(phonology, sounds), word.gloss])
            if century is not None:
                excesses.append((str(century), mode, word.gloss, dialect))
    if excesses:
        assert refusal(history, "--words", mode) == excesses[0], (excesses, history)
    else:
        assert vocabulary(history, mode) == rows, (mode, history)
    return excesses


def check_whole_or_refused(history):
    """Returns the mode for which the comparison was refused, or "whole"."""
    excesses = check_listed_or_refused(history, "sequential") + check_listed_or_refused(history, "simultaneous")
    if not excesses:
        check(history)
        return "whole"
    named = refusal(history)
    assert named in excesses, (named, excesses, history)
    return named[1]


def history_near_limit(seed):
    """Its words are padded with s, which nothing rewrites. Some are too long from the start."""
    rng = random.Random(seed)
    word = lambda: "".join(rng.choices("aetr", k=4)).ljust(LIMIT + rng.randint(-4, 1), "s")
    rules = [
        "a > e", "e > a a", "t > t t", "t t > t", "r > t e", "V > 0", "e > 0", "t > 0", "V V > e",
        "0 > e / _ #", "0 > t / # _",
    ]
    lines, dialects = TOP + ["word tare short", f"word {word()} long"], ["D0"]
    for century in [-1, 0, 7]:
        lines.append(f"century {century}")
        for n in range(rng.randint(0, 4)):
            dialect, roll = rng.choice(dialects), rng.random()
            if roll < 0.15:
                dialects.append(f"D{len(dialects)}")
                lines.append(f"split {dialects[-1]} from {dialect}")
            elif roll < 0.25:
                lines.append(f"borrow {dialect} {word()} loan {century}.{n}")
            elif roll < 0.45:
                # The first blocks the second, so the word grows only in simultaneous mode.
                lines += [f"change {dialect} {century}.{n}{rule}" for rule in ["a: V > r", "b: 0 > e / V _"]]
            else:
                lines.append(f"change {dialect} rule {century}.{n}: {rng.choice(rules)}")
    return "\n".join(lines) + "\n"


def check_refused_at_once(history, mode, gloss):
    assert refusal(history) == refusal(history, "--words", mode) == ("1", mode, gloss, "D0")


def check_sudden_growth():
    """One change would make 500,000 sounds, which it would take minutes to divide into syllables."""
    start = "\n".join(TOP) + f"\nword a{'t' * 500}a cluster\ncentury 1\n"
    growth = f"change D0 growth: 0 > {'s ' * 1000} / t _"
    check_refused_at_once(start + growth, "sequential", "cluster")
    check_refused_at_once(start + "change D0 blocker: t > r\n" + growth, "simultaneous", "cluster")

    # Here the word would be divided again after each of the turn's rewrites.
    start = "\n".join(TOP) + f"\nword {'ta' * 500} syllables\ncentury 1\n"
    check_refused_at_once(start + f"change D0 growth: a > {'e ' * 1000} / _ .", "sequential", "syllables")


if __name__ == "__main__":
    outcomes = collections.Counter(check_whole_or_refused(history_near_limit(seed)) for seed in range(80))
    assert outcomes.keys() == {"whole", "sequential", "simultaneous"}, outcomes
    check_sudden_growth()
