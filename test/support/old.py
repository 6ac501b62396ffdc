"""Finds the old module, which is outside test/."""

import pathlib
import sys

sys.path.insert(0, str(pathlib.Path(__file__).resolve().parents[2] / "old"))
import langsim
