#!/usr/bin/env python3
"""Races real processes in one folder, kills some, and checks what each member was told."""
import os
import random
import subprocess
import time
from concurrent.futures import ThreadPoolExecutor
from pathlib import Path

from helpers import PROGRAM

MEMBERS = [f"m{number}" for number in range(12)]
GOAL = 60
KILLED = -9


def run(folder, *arguments, may_be_killed=False):
    process = subprocess.Popen([PROGRAM, folder, *arguments], stdout=subprocess.DEVNULL,
                               stderr=subprocess.PIPE, text=True)
    if may_be_killed and random.random() < 0.15:
        time.sleep(random.uniform(0, 0.02))
        process.kill()
    _, errors = process.communicate()
    assert process.returncode in (0, 1, KILLED), errors
    return process.returncode


def race(folder, goal, act, racers):
    """Opens a project and calls `act` for all racers at once. Returns its results, and `status`."""
    os.mkdir(folder)
    assert run(folder, "open", "Well", "--goal", str(goal)) == 0
    with ThreadPoolExecutor(len(racers)) as pool:
        told = dict(zip(racers, pool.map(act, racers)))

    headline, *lines = subprocess.check_output([PROGRAM, folder, "status"], text=True).splitlines()
    return told, headline, lines


def partner(name):
    return MEMBERS[MEMBERS.index(name) ^ 1]


def race_to_seal(folder):
    """Each member pledges 10 if their partner gives, and may then withdraw."""
    def act(name):
        pledged = run(folder, "pledge", name, "10", "--if", partner(name), may_be_killed=True)
        if random.random() < 0.6:
            return pledged, None
        return pledged, run(folder, "withdraw", name, may_be_killed=True)

    told, headline, lines = story = race(folder, GOAL, act, MEMBERS)
    listed = {line.split(":")[0].strip() for line in lines}
    sealed = {line.split(":")[0].strip() for line in lines if line.endswith(": sealed")}
    notices = {path.stem[len("notice-"):]: path.read_text() for path in Path(folder).glob("notice-*")}

    for name, (pledged, withdrew) in told.items():
        assert withdrew != 0 or name not in sealed, story
        assert (pledged, withdrew) != (0, 1) or name in sealed, story
        assert (pledged, withdrew) != (0, None) or name in listed, story

    pairs = {name for name in listed if partner(name) in listed}
    if 10 * len(pairs) < GOAL:
        assert "open" in headline and not sealed and not notices, story
        return False

    # The total grows by one pair at a time, so a seal that came late would be over the goal.
    assert sealed == pairs and 10 * len(sealed) == GOAL and set(notices) == listed, story
    for name, text in notices.items():
        assert text.endswith("You owe 10.00.\n" if name in sealed else "You owe nothing.\n"), story
    return True


def race_to_fill(folder):
    """Half of the members each pledge 5, while the others try to close the gap with 45 at most."""
    def act(name):
        if name in fillers:
            time.sleep(random.uniform(0, 0.05))
            return run(folder, "fill", name, "--up-to", "45", may_be_killed=True)
        return run(folder, "pledge", name, "5", "--unconditional")

    fillers = MEMBERS[::2]
    told, headline, lines = story = race(folder, GOAL, act, MEMBERS)
    amounts = {line.split(":")[0].strip(): float(line.split(":")[1]) for line in lines}
    filled = [name for name in fillers if name in amounts]
    assert all(code == KILLED or (code == 0) == (name in amounts) for name, code in told.items()), story
    if not filled:
        assert "open" in headline, story
        return False

    assert len(filled) == 1 and amounts[filled[0]] <= 45, story
    assert headline == f"Well: sealed, with {GOAL}.00 of {GOAL}.00 binding", story
    return True


def race_to_correct(folder):
    """Each member pledges 10, while two people lower the goal, and only 60 can be reached."""
    def act(arguments):
        time.sleep(random.uniform(0, 0.05))
        return run(folder, *arguments, may_be_killed=arguments[0] == "goal")

    commands = [("goal", "500"), ("goal", "60", "--seal")]
    commands += [("pledge", name, "10", "--unconditional") for name in MEMBERS]
    told, headline, lines = story = race(folder, 1000, act, commands)
    high, low, *pledged = told.values()
    is_sealed = headline.startswith("Well: sealed")
    accepted = sorted(name for name, code in zip(MEMBERS, pledged) if code == 0)
    standing = "sealed" if is_sealed else "supported"
    assert lines == [f"  {name}: 10.00: {standing}" for name in accepted], story
    assert low != 1, story
    if is_sealed:
        assert len(accepted) >= 6, story
        assert headline == f"Well: sealed, with {10 * len(accepted)}.00 of 60.00 binding", story
    else:
        # The first goal is left only if neither correction was reported.
        goals = ["500.00", "1,000.00"] if high == low == KILLED else ["500.00"]
        assert headline in [f"Well: open, with 120.00 of {goal} supported" for goal in goals], story
        assert high != 1, story
    return is_sealed


seals = sum(race_to_seal(f"race{number}") for number in range(40))
print(f"{seals} of 40 races ended in a seal")

fills = sum(race_to_fill(f"fill{number}") for number in range(20))
print(f"{fills} of 20 races ended in a fill")

corrections = sum(race_to_correct(f"goal{number}") for number in range(20))
print(f"{corrections} of 20 races ended in a seal at the lower goal")
