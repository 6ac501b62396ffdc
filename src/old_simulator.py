"""Answers old_simulator.stet's port by running the old module."""

import io

import langsim
from stet import OldWord


def run(history):
    # The old command opens its file in this way.
    file = io.TextIOWrapper(io.BytesIO(history.encode()), encoding="utf-8-sig")
    return [OldWord(*word) for word in langsim.run(file.read()).vocabulary()]
