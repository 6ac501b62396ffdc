#!/usr/bin/env python3
"""Pins down what the old module does, with answers that were worked out by hand."""

import sys
import unittest

sys.dont_write_bytecode = True
from support.old import langsim

SOUNDS = "vowels a e i\nconsonants p t k b d g s r h th\nonsets tr str\nlanguage Old\n"


def changed(spelling, rule):
    [(_, _, word)] = langsim.run(f"{SOUNDS}word {spelling} x\nchange Old x: {rule}").vocabulary()
    return "".join(word)


class OldModule(unittest.TestCase):
    def test_the_longest_sound_is_read(self):
        self.assertEqual(langsim.run(SOUNDS).phonology.read("that-ha"), ["th", "a", "t", "h", "a"])

    def test_a_vowel_takes_the_longest_onset(self):
        phonology = langsim.run(SOUNDS).phonology
        cases = {"pata": [2], "apta": [2], "astra": [1], "aktra": [2], "aia": [1, 2], "pst": [], "": []}
        for spelling, breaks in cases.items():
            self.assertEqual(phonology.breaks(phonology.read(spelling)), breaks, spelling)

    def test_rewriting(self):
        for spelling, rule, expected in [
            ("kapita", "{p t k} > {b d g} / V _ V", "kabida"),
            ("epapapa", "a > e / e C _", "epepepe"),
            ("papape", "a > e / _ C e", "papepe"),
            ("aptatra", "C > 0 / _ .", "atatra"),
            ("sta", "0 > e / # _ s C", "esta"),
            ("ta", "0 > e / # _", "eta"),
            ("tata", "0 > s / _ .", "tastas"),
            ("ta", "0 > e", "eteae"),
            ("aa", "a > a a", "aaaa"),
            ("aska", "s k > k s", "aksa"),
        ]:
            self.assertEqual(changed(spelling, rule), expected, rule)

    def test_borrowing_and_splitting(self):
        history = SOUNDS + """
            word pa water
            change Old voicing: p > b
            borrow Old pi salt
            split New from Old
            change New raising: a > e
        """
        self.assertEqual(
            [(dialect, "".join(word)) for dialect, _, word in langsim.run(history).vocabulary()],
            [("Old", "ba"), ("Old", "pi"), ("New", "be"), ("New", "pi")],
        )


unittest.main()
