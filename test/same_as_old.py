#!/usr/bin/env python3
"""Runs large random histories through the built program and the old module, and compares each word."""

import os
import pathlib
import random
import re
import subprocess
import sys

sys.dont_write_bytecode = True
sys.path.insert(0, str(pathlib.Path(__file__).resolve().parent.parent / "old"))
import langsim

VOWELS = "a e i o u aː ə".split()
CONSONANTS = "p t k b d g s ʃ tʃ th h m n ŋ r l".split()
TOP = [
    "vowels " + " ".join(VOWELS),
    "consonants " + " ".join(CONSONANTS),
    "class Stop = p t k",
    "class Voiced = b d g",
    "class Nasal = m n ŋ",
    "onsets pr tr kr st str t-h",
    "language D0",
]


def random_word(rng):
    syllables = [
        rng.choices(CONSONANTS, k=rng.choice([0, 1, 1, 1, 2])) + [rng.choice(VOWELS)]
        for _ in range(rng.randint(1, 4))
    ]
    return rng.choice(["", "-"]).join(sum(syllables, []) + rng.choices(CONSONANTS, k=rng.randint(0, 1)))


def random_rule(rng):
    vowel, consonant = lambda: rng.choice(VOWELS), lambda: rng.choice(CONSONANTS)
    rewrite = rng.choice([
        f"{vowel()} > {vowel()}", f"{consonant()} > {consonant()}", "Stop > Voiced", "Voiced > Nasal",
        f"{{{vowel()} {vowel()}}} > 0", "Nasal > ∅", f"V V > {vowel()}", f"{vowel()} > {vowel()} {consonant()}",
        f"Stop {consonant()} > Voiced", "{a e i} > {e i a}", "0 > ə",
    ])
    sides = ["V", "C", "#", ".", "Stop", vowel(), "V C", "C .", ". C"]
    if rewrite != "0 > ə":
        sides += [""] * 4
    return f"{rewrite} / {rng.choice(sides + ['# C'])} _ {rng.choice(sides + ['C #'])}"


def random_history(seed, words, centuries):
    rng = random.Random(seed)
    lines = TOP + [f"word {random_word(rng)} word {n}" for n in range(words)]
    dialects = ["D0"]
    for century in range(centuries):
        lines.append(f"century {century}")
        for n in range(12):
            dialect, roll = rng.choice(dialects), rng.random()
            if roll < 0.03:
                dialects.append(f"D{len(dialects)}")
                lines.append(f"split {dialects[-1]} from {dialect}")
            elif roll < 0.25:
                lines.append(f"borrow {dialect} {random_word(rng)} loan {century}.{n}")
            else:
                lines.append(f"change {dialect} rule {century}.{n}: {random_rule(rng)}")
    return "\n".join(lines) + "\n"


def with_signs(history, seed):
    """Scatters signs through each word's and loan's spelling, even between the letters of th or tʃ."""
    rng = random.Random(seed)

    def add_signs(match):
        # No sound begins with ː, so a sign before it would be a mistake.
        spelling = re.sub("(?!ː)", lambda _: rng.choice(["", "", "", ".", "ˈ", "ˌ", ".ˈ"]), match[2])
        return f"{match[1]} {rng.choice(['', '*'])}{spelling}"

    return re.sub(r"^(word|borrow \S+) (\S+)", add_signs, history, flags=re.MULTILINE)


def run_program(history, *options):
    command = [os.environ["PROGRAM"], *options]
    return subprocess.run(command, input=history, stdout=subprocess.PIPE, encoding="utf-8", check=True).stdout


def vocabulary(history, mode):
    return [re.split("  +", line) for line in run_program(history, "--words", mode).splitlines()]


def check(history):
    old = langsim.run(history)
    rows = vocabulary(history, "sequential")
    for (dialect, spelling, gloss), expected in zip(rows, old.vocabulary(), strict=True):
        syllables = [old.phonology.read(syllable) for syllable in spelling.split(".")]
        word = sum(syllables, [])
        assert (dialect, gloss, word) == expected, (dialect, gloss, word, expected)
        breaks = [sum(map(len, syllables[:n])) for n in range(1, len(syllables))]
        assert breaks == old.phonology.breaks(word), spelling
    check_report(run_program(history), rows, vocabulary(history, "simultaneous"))


def check_report(report, sequential, simultaneous):
    """Every word that ends with two forms has a lineage, and every separation has a mark under it."""
    shown = set(re.findall(r"^\S+ '(.*)' in (\w+)$", report, re.MULTILINE))
    for (dialect, spelling, gloss), (_, other, _) in zip(sequential, simultaneous, strict=True):
        assert spelling == other or (gloss, dialect) in shown, (dialect, gloss)
    assert report.count("<- separate\n") == report.count("<- separate\n    * ") >= len(shown)


if __name__ == "__main__":
    for seed in range(20):
        check(random_history(seed, words=40, centuries=6))
        check(with_signs(random_history(seed, words=40, centuries=6), seed))
    check(random_history(20, words=1000, centuries=20))
