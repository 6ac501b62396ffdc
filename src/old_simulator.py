"""Answers old_simulator.stet's port by running the old module."""

import langsim
from stet import OldWord


def run(history):
    return [OldWord(*word) for word in langsim.run(history).vocabulary()]
