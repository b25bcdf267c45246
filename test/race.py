#!/usr/bin/env python3
"""Races real processes in one folder, kills some, and checks what each member was told."""
import os
import random
import subprocess
import time
from concurrent.futures import ThreadPoolExecutor
from pathlib import Path

PROGRAM = os.environ["PROGRAM"]
MEMBERS = [f"m{number}" for number in range(12)]
GOAL = 60
KILLED = -9


def run(folder, *arguments, kill_after=None):
    process = subprocess.Popen([PROGRAM, folder, *arguments], stdout=subprocess.DEVNULL,
                               stderr=subprocess.PIPE, text=True)
    if kill_after is not None:
        time.sleep(kill_after)
        process.kill()
    _, errors = process.communicate()
    assert process.returncode in (0, 1, KILLED), errors
    return process.returncode


def partner(name):
    return MEMBERS[MEMBERS.index(name) ^ 1]


def change_mind(folder, name):
    """Pledges, perhaps withdraws, and returns the exit codes. It's None for no withdrawal."""
    def kill_after():
        return random.uniform(0, 0.02) if random.random() < 0.15 else None

    pledged = run(folder, "pledge", name, "10", "--if", partner(name), kill_after=kill_after())
    if random.random() < 0.6:
        return pledged, None
    return pledged, run(folder, "withdraw", name, kill_after=kill_after())


def race(folder):
    os.mkdir(folder)
    assert run(folder, "open", "Well", "--goal", str(GOAL)) == 0
    with ThreadPoolExecutor(len(MEMBERS)) as pool:
        told = dict(zip(MEMBERS, pool.map(lambda name: change_mind(folder, name), MEMBERS)))

    headline, *lines = subprocess.check_output([PROGRAM, folder, "status"], text=True).splitlines()
    listed = {line.split(":")[0].strip() for line in lines}
    sealed = {line.split(":")[0].strip() for line in lines if line.endswith(": sealed")}
    notices = {path.stem[len("notice-"):]: path.read_text() for path in Path(folder).glob("notice-*")}
    story = (told, headline, lines)

    for name, (pledged, withdrew) in told.items():
        assert withdrew != 0 or name not in sealed, story
        assert (pledged, withdrew) != (0, 1) or name in sealed, story
        assert (pledged, withdrew) != (0, None) or name in listed, story

    pairs = {name for name in listed if partner(name) in listed}
    if 10 * len(pairs) < GOAL:
        assert "open" in headline and not sealed and not notices, story
        return False

    # The total grows by one pair at a time, so a seal that came late would be over the goal.
    assert sealed == pairs and 10 * len(sealed) == GOAL and set(notices) == listed, story
    for name, text in notices.items():
        assert text.endswith("You owe 10.00.\n" if name in sealed else "You owe nothing.\n"), story
    return True


seals = sum(race(f"race{number}") for number in range(40))
print(f"{seals} of 40 races ended in a seal")


def race_to_fill(folder):
    """Half of the members each pledge 5, while the others try to close the gap with 45 at most."""
    def act(name):
        if name in fillers:
            time.sleep(random.uniform(0, 0.05))
            kill_after = random.uniform(0, 0.02) if random.random() < 0.15 else None
            return run(folder, "fill", name, "--up-to", "45", kill_after=kill_after)
        return run(folder, "pledge", name, "5", "--unconditional")

    fillers = MEMBERS[::2]
    os.mkdir(folder)
    assert run(folder, "open", "Well", "--goal", str(GOAL)) == 0
    with ThreadPoolExecutor(len(MEMBERS)) as pool:
        told = dict(zip(MEMBERS, pool.map(act, MEMBERS)))

    headline, *lines = subprocess.check_output([PROGRAM, folder, "status"], text=True).splitlines()
    amounts = {line.split(":")[0].strip(): float(line.split(":")[1]) for line in lines}
    filled = [name for name in fillers if name in amounts]
    story = (told, headline, lines)
    assert all(code == KILLED or (code == 0) == (name in amounts) for name, code in told.items()), story
    if not filled:
        assert "open" in headline, story
        return False

    assert len(filled) == 1 and amounts[filled[0]] <= 45, story
    assert headline == f"Well: sealed, with {GOAL}.00 of {GOAL}.00 binding", story
    return True


fills = sum(race_to_fill(f"fill{number}") for number in range(20))
print(f"{fills} of 20 races ended in a fill")


def race_to_correct(folder):
    """Each member pledges 10, while two people lower the goal, and only 60 can be reached."""
    def act(arguments):
        time.sleep(random.uniform(0, 0.05))
        may_be_killed = arguments[0] == "goal" and random.random() < 0.15
        return run(folder, *arguments, kill_after=random.uniform(0, 0.02) if may_be_killed else None)

    commands = [("goal", "500"), ("goal", "60", "--seal")]
    commands += [("pledge", name, "10", "--unconditional") for name in MEMBERS]
    os.mkdir(folder)
    assert run(folder, "open", "Well", "--goal", "1000") == 0
    with ThreadPoolExecutor(len(commands)) as pool:
        high, low, *pledged = pool.map(act, commands)

    headline, *lines = subprocess.check_output([PROGRAM, folder, "status"], text=True).splitlines()
    story = (high, low, pledged, headline, lines)
    is_sealed = headline.startswith("Well: sealed")
    accepted = sorted(name for name, code in zip(MEMBERS, pledged) if code == 0)
    standing = "sealed" if is_sealed else "supported"
    assert lines == [f"  {name}: 10.00: {standing}" for name in accepted], story
    assert low != 1, story
    if is_sealed:
        assert len(accepted) >= 6, story
        assert headline == f"Well: sealed, with {10 * len(accepted)}.00 of 60.00 binding", story
    else:
        # The first goal is left only if neither correction was reported.
        goals = ["500.00", "1,000.00"] if high == low == KILLED else ["500.00"]
        assert headline in [f"Well: open, with 120.00 of {goal} supported" for goal in goals], story
        assert high != 1, story
    return is_sealed


corrections = sum(race_to_correct(f"goal{number}") for number in range(20))
print(f"{corrections} of 20 races ended in a seal at the lower goal")
