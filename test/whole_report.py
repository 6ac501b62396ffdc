#!/usr/bin/env python3
"""Checks every line of the built program's report against a model, on random histories."""

import sys

sys.dont_write_bytecode = True
from support.comparison import check_comparison
from support.histories import branching_history, crowded_history, random_history

if __name__ == "__main__":
    histories = [crowded_history(seed) for seed in range(40)]
    histories += [random_history(seed, words=100, centuries=8) for seed in range(5)]
    histories += [branching_history(seed) for seed in range(10)]
    reports = "".join(map(check_comparison, histories))
    for case in ["enabled", "blocked", "overlapped", "itself", "<- rejoin", "(loan)", "∅", "in D2"]:
        assert case in reports, f"no history showed {case}"
