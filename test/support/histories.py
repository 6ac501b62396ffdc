"""Random histories. A seed always gives the same one."""

import random
import re

from .model import LIMIT

VOWELS = "a e i o u aː ə".split()
CONSONANTS = "p t k b d g s ʃ tʃ th h m n ŋ r l".split()
TOP = [
    "vowels " + " ".join(VOWELS),
    "consonants " + " ".join(CONSONANTS),
    "class Stop = p t k",
    "class Voiced = b d g",
    "class Nasal = m n ŋ",
    "onsets pr tr kr st str t-h",
    "language D0",
]


def random_word(rng):
    syllables = [
        rng.choices(CONSONANTS, k=rng.choice([0, 1, 1, 1, 2])) + [rng.choice(VOWELS)]
        for _ in range(rng.randint(1, 4))
    ]
    return rng.choice(["", "-"]).join(sum(syllables, []) + rng.choices(CONSONANTS, k=rng.randint(0, 1)))


def random_rule(rng):
    vowel, consonant = lambda: rng.choice(VOWELS), lambda: rng.choice(CONSONANTS)
    rewrite = rng.choice([
        f"{vowel()} > {vowel()}", f"{consonant()} > {consonant()}", "Stop > Voiced", "Voiced > Nasal",
        f"{{{vowel()} {vowel()}}} > 0", "Nasal > ∅", f"V V > {vowel()}", f"{vowel()} > {vowel()} {consonant()}",
        f"Stop {consonant()} > Voiced", "{a e i} > {e i a}", "0 > ə",
    ])
    sides = ["V", "C", "#", ".", "Stop", vowel(), "V C", "C .", ". C"]
    if rewrite != "0 > ə":
        sides += [""] * 4
    return f"{rewrite} / {rng.choice(sides + ['# C'])} _ {rng.choice(sides + ['C #'])}"


def random_events(rng, centuries, count, split_chance, word, rule, pair=()):
    """Yields the lines of these centuries, each with `count()` splits, loans and changes.

    `word()` draws a loan, and `rule()` a change. Any `pair` of changes is sometimes written together.
    """
    dialects = ["D0"]
    for century in centuries:
        yield f"century {century}"
        for n in range(count()):
            dialect, roll = rng.choice(dialects), rng.random()
            if roll < split_chance:
                dialects.append(f"D{len(dialects)}")
                yield f"split {dialects[-1]} from {dialect}"
            elif roll < 0.25:
                yield f"borrow {dialect} {word()} loan {century}.{n}"
            elif pair and roll < 0.45:
                yield from (f"change {dialect} {century}.{n}{change}" for change in pair)
            else:
                yield f"change {dialect} rule {century}.{n}: {rule()}"


def random_history(seed, words, centuries):
    rng = random.Random(seed)
    lines = TOP + [f"word {random_word(rng)} word {n}" for n in range(words)]
    lines += random_events(
        rng, range(centuries), count=lambda: 12, split_chance=0.03,
        word=lambda: random_word(rng), rule=lambda: random_rule(rng),
    )
    return "\n".join(lines) + "\n"


def crowded_history(seed):
    """It has few sounds and loose environments, so that changes often meet and lineages often tie."""
    rng = random.Random(seed)
    word = lambda: "".join(rng.choices("aetr", k=rng.randint(1, 6)))
    side = lambda: rng.choice(["", "", "", "V", "C", "e", "t", "#", ".", "V . C"])
    rewrites = [
        "a > e", "{a e} > {e a}", "r > t", "C > a", "V > 0", "C V > 0", "0 > e", "t > r e t", "V V > e",
        "C C > t", "t r > r t",
    ]
    lines = ["vowels a e", "consonants t r", "onsets tr", "language D0"]
    lines += [f"word {word()} word {n}" for n in range(6)]
    lines += random_events(
        rng, [-2, 0, 1, 10], count=lambda: rng.randint(0, 6), split_chance=0.1,
        word=word, rule=lambda: f"{rng.choice(rewrites)} / {side()} _ {side()}",
    )
    return "\n".join(lines) + "\n"


def history_near_limit(seed):
    """Its words are padded with s, which nothing rewrites. Some are too long from the start."""
    rng = random.Random(seed)
    word = lambda: "".join(rng.choices("aetr", k=4)).ljust(LIMIT + rng.randint(-4, 1), "s")
    rules = [
        "a > e", "e > a a", "t > t t", "t t > t", "r > t e", "V > 0", "e > 0", "t > 0", "V V > e",
        "0 > e / _ #", "0 > t / # _",
    ]
    lines = ["vowels a e", "consonants t r s", "language D0", "word tare short", f"word {word()} long"]
    lines += random_events(
        rng, [-1, 0, 7], count=lambda: rng.randint(0, 4), split_chance=0.15,
        word=word, rule=lambda: rng.choice(rules),
        # The first blocks the second, so the word grows only in simultaneous mode.
        pair=["a: V > r", "b: 0 > e / V _"],
    )
    return "\n".join(lines) + "\n"


def branching_history(seed):
    """It has loans and splits in any order, and ends with changes that make every lineage diverge."""
    rng = random.Random(seed)
    lines = ["vowels a e", "consonants t d", "language D0", "word ade native", "century 0"]
    dialects = ["D0"]
    for n in range(1, 16):
        dialect, roll = rng.choice(dialects), rng.random()
        if roll < 0.4:
            dialects.append(f"D{len(dialects)}")
            lines.append(f"split {dialects[-1]} from {dialect}")
        elif roll < 0.8:
            lines.append(f"borrow {dialect} ade loan {n}")
        else:
            lines.append(f"century {n}")
    for dialect in dialects:
        lines += [f"change {dialect} apocope: e > 0 / _ #", f"change {dialect} devoicing: d > t / _ #"]
    return "\n".join(lines) + "\n"


def with_signs(history, seed):
    """Scatters signs through each word's and loan's spelling, even between the letters of th or tʃ."""
    rng = random.Random(seed)

    def add_signs(match):
        # No sound begins with ː, so a sign before it would be a mistake.
        spelling = re.sub("(?!ː)", lambda _: rng.choice(["", "", "", ".", "ˈ", "ˌ", ".ˈ"]), match[2])
        return f"{match[1]} {rng.choice(['', '*'])}{spelling}"

    return re.sub(r"^(word|borrow \S+) (\S+)", add_signs, history, flags=re.MULTILINE)
