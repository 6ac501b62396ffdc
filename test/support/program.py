"""Runs the built program, and reads what it prints."""

import os
import re
import subprocess


def run_program(history, *options):
    command = [os.environ["PROGRAM"], *options]
    return subprocess.run(command, input=history, stdout=subprocess.PIPE, encoding="utf-8", check=True).stdout


def vocabulary(history, mode):
    return [re.split("  +", line) for line in run_program(history, "--words", mode).splitlines()]


def refusal(history, *options):
    """Returns the century, mode, gloss and dialect that the message names."""
    command = [os.environ["PROGRAM"], *options]
    run = subprocess.run(command, input=history, capture_output=True, encoding="utf-8", timeout=30)
    assert (run.returncode, run.stdout) == (1, ""), (run.returncode, history)
    return re.search(r"century (\S+) of (\w+) mode, '(.*)' in (\w+)", run.stderr).groups()


def printed_lines(report):
    lines = []
    for line in report.splitlines():
        if line.startswith("    * "):
            lines[-1][1].append(line.removeprefix("    * "))
        else:
            lines.append((re.split("  +", line.strip()), []))
    return lines
