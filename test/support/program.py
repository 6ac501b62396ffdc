"""Runs the built program, and reads what it prints."""

import os
import re
import subprocess


def run_program(history, *options):
    command = [os.environ["PROGRAM"], *options]
    return subprocess.run(command, input=history, stdout=subprocess.PIPE, encoding="utf-8", check=True).stdout


def vocabulary(history, mode):
    return [re.split("  +", line) for line in run_program(history, "--words", mode).splitlines()]


def refusal(history, *options):
    """Returns the century, mode, gloss and dialect that the message names."""
    command = [os.environ["PROGRAM"], *options]
    run = subprocess.run(command, input=history, capture_output=True, encoding="utf-8", timeout=30)
    assert (run.returncode, run.stdout) == (1, ""), (run.returncode, history)
    return re.search(r"century (\S+) of (\w+) mode, '(.*)' in (\w+)", run.stderr).groups()


def printed_lines(report):
    """Returns the cells of each line, and the marks under it."""
    lines = []
    for line in report.splitlines():
        if line.startswith("    * "):
            lines[-1][1].append(line.removeprefix("    * "))
        else:
            lines.append((re.split("  +", line.strip()), []))
    return lines


def check_lines(output, expected, history):
    """`expected` has each line's cells and its true marks. Only those may be printed, and the owed ones must."""
    for (cells, marks), (expected_cells, true) in zip(printed_lines(output), expected, strict=True):
        true = dict(true)
        assert cells == expected_cells, (cells, expected_cells, history)
        assert set(filter(true.get, true)) <= set(marks) <= set(true), (marks, true, history)
