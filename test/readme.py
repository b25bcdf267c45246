#!/usr/bin/env python3
"""Runs the examples in README.md, and checks that they print what it shows."""
import os
import re
import subprocess
from pathlib import Path

from helpers import PROGRAM


def without_dates(text):
    return re.sub(r"\d{4}-\d\d-\d\d", "DATE", text)


os.mkdir("path")
os.symlink(PROGRAM, "path/iwill")
os.environ["PATH"] = os.path.abspath("path") + os.pathsep + os.environ["PATH"]

readme = (Path(__file__).parent.parent / "README.md").read_text(encoding="utf-8")
examples = "".join(re.findall(r"^```console\n(.*?)^```", readme, re.MULTILINE | re.DOTALL))
steps = re.split(r"^\$ ", examples, flags=re.MULTILINE)[1:]
assert steps, "README.md has no examples"
for step in steps:
    command, shown = step.split("\n", 1)
    printed = subprocess.check_output(command, shell=True, stderr=subprocess.STDOUT, text=True)
    assert without_dates(printed) == without_dates(shown), f"{command} printed:\n{printed}"
