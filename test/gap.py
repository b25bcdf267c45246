#!/usr/bin/env python3
"""Times `gap` on drives of 1,000 pledges, and checks that no command waits for its figures."""
import random
import subprocess
import time
from pathlib import Path

from helpers import PROGRAM, project


def iwill(*arguments):
    return subprocess.check_output([PROGRAM, *arguments], text=True, timeout=60).splitlines()


def timed_gap(folder):
    start = time.monotonic()
    lines = iwill(folder, "gap")
    seconds = time.monotonic() - start
    print(f"{seconds:.2f} s: {folder} gap, which lists {len(lines) - 2} names")
    assert seconds < 2
    return lines


def mixed(size):
    """Up to three conditions each, on members, on people who haven't pledged and on the total."""
    draw = random.Random(size)

    def condition():
        if draw.random() < 0.4:
            return {"total": draw.randint(1, 300 * size)}
        least = draw.choice([None, draw.randint(1, 600)])
        return {"gives": [f"member {draw.randrange(size * 5 // 4)}", least]}

    offers = [(draw.randint(1, 500), [condition() for _ in range(draw.randrange(4))])
              for _ in range(size)]
    for i, (_, conditions) in enumerate(offers):
        conditions[:] = [c for c in conditions if c.get("gives", [""])[0] != f"member {i}"]
    return offers


def cousins(size):
    """Everyone waits for a cousin of their own, who hasn't pledged."""
    return [(100, [{"gives": [f"cousin {i}", None]}]) for i in range(size)]


project("mixed", 200_000, mixed(1_000), prefix="member ")
assert len(timed_gap("mixed")) > 50

project("cousins", 1_000, cousins(1_000))
assert timed_gap("cousins")[2:] == sorted(f"  cousin {i} can seal it with 900.00" for i in range(1_000))

# Half wait for cousins, and the others each for another total, so every figure takes many steps.
project("stairs", 1_000, cousins(500) + [(100, [{"total": 2_000 + 101 * i}]) for i in range(500)])
assert timed_gap("stairs")[1:3] == ["A newcomer can seal it with 1,000.00",
                                    "  cousin 0 can seal it with 900.00"]

# This one takes `gap` many seconds. It makes the lock file during its turn, so the pledge comes after.
project("slow", 1_000, cousins(20_000))
gap = subprocess.Popen([PROGRAM, "slow", "gap"], stdout=subprocess.DEVNULL)
try:
    while not Path("slow/ledger.lock").exists():
        assert gap.poll() is None
        time.sleep(0.01)
    iwill("slow", "pledge", "ama", "1", "--unconditional")
    assert gap.poll() is None, "the pledge waited for gap"
finally:
    gap.kill()
    gap.wait()
