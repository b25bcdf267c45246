#!/usr/bin/env python3
"""Runs each command on a very large association, whose conditions form the longest chains."""
import subprocess
import sys
import time
from pathlib import Path

from helpers import PROGRAM, project

SEARCHED = 100_000
NOTIFIED = int(sys.argv[1]) if len(sys.argv) > 1 else 1_000  # Each notice waits for the disk.


def run(command, expected, code=0):
    start = time.monotonic()
    done = subprocess.run([PROGRAM, *command.split()], capture_output=True, text=True, timeout=60)
    print(f"{time.monotonic() - start:.2f} s: {command[:60]}")
    assert done.returncode == code, done.stderr
    if code == 0:
        assert done.stdout.startswith(f"Well: {expected} of"), done.stdout[:200]
    else:
        assert done.stderr.startswith(f"iwill: {expected}"), done.stderr


def ring(size):
    return [(1, [{"gives": [f"m{(i + 1) % size}", None]}]) for i in range(size)]


project("ring", 10**9, ring(SEARCHED))
run("ring status", f"open, with {SEARCHED:,}.00")
run("ring withdraw m500", "open, with 0.00")
run("ring pledge m500 1 --if m501", f"open, with {SEARCHED:,}.00")
run("ring gap", f"open, with {SEARCHED:,}.00")
run("ring gap m7", f"open, with {SEARCHED:,}.00")
run("ring fill m7 --up-to 5", f"m7 can seal it with {10**9 - SEARCHED + 1:,}.00", code=1)
run(f"ring goal {SEARCHED + 1}", f"open, with {SEARCHED:,}.00")
run("ring goal 1", f"the new goal would seal the project, with {SEARCHED:,}.00", code=1)

# Each pledge that's set aside takes the total below the next one's target.
project("stairs", 10**9, [(1, [{"total": i + 1}]) for i in range(SEARCHED)])
run("stairs status", f"open, with {SEARCHED:,}.00")
run("stairs change m0 0.99 --unconditional", "open, with 0.99")
run("stairs gap", "open, with 0.99")

# A repeat is recognized among as many conditions as a command line can hold.
awaited = [f"c{i}" for i in range(50_000)]
project("wary", 10**9, [(1, [{"gives": [name, None]} for name in awaited])])
run("wary pledge m0 1 " + " ".join(f"--if={name}" for name in reversed(awaited)), "open, with 0.00")

project("funded", NOTIFIED + 1, ring(NOTIFIED))
run("funded pledge last 1 --if m0", f"sealed, with {NOTIFIED + 1:,}.00")
run("funded status", f"sealed, with {NOTIFIED + 1:,}.00")
assert len(list(Path("funded").glob("notice-*"))) == NOTIFIED + 1

project("cheaper", 10**9, ring(NOTIFIED))
run(f"cheaper goal {NOTIFIED} --seal", f"sealed, with {NOTIFIED:,}.00")
assert len(list(Path("cheaper").glob("notice-*"))) == NOTIFIED
