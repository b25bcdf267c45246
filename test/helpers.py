"""What the scripts share. It has no #! line, so it isn't run as a test."""
import json
import os
from pathlib import Path

PROGRAM = os.environ["PROGRAM"]


def project(folder, goal, offers, prefix="m"):
    """Saves an open project, with a pledge for each (amount, conditions), from m0, m1 and so on."""
    pledges = {f"{prefix}{i}": {"amount": amount, "conditions": conditions, "account": os.geteuid()}
               for i, (amount, conditions) in enumerate(offers)}
    os.mkdir(folder)
    ledger = {"title": "Well", "goal": goal, "pledges": pledges}
    Path(folder, "ledger.json").write_text(json.dumps(ledger))
