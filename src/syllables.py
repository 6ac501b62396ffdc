"""Answers syllables.stet's port with the old module's syllable division."""

import langsim


class Divider:
    def __init__(self, vowels, onsets):
        self.vowels = frozenset(vowels)
        self.onsets = frozenset(map(tuple, onsets))

    @staticmethod
    def new(vowels, onsets):
        return Divider(vowels, onsets)

    def breaks(self, sounds):
        return langsim.syllable_breaks(sounds, self.vowels, self.onsets)
