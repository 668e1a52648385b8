#!/usr/bin/env python3
"""Breaks the old planner in a copy of the built program, $PROGRAM, and checks how the run ends.

A fake can only give the answers that the port declares, so this needs the real Python.
"""

import os
import shutil
import subprocess
from pathlib import Path

EXAMPLE = Path(__file__).resolve().parent.parent / "examples" / "nairobi.csv"

# What plan_route does in place of planning, and what the user has to be told.
FAULTS = [
    ("raise ValueError('no route today')", "no route today"),
    ("raise MemoryError", "MemoryError"),
    ("return plan_route()", "RecursionError"),
    ("return None", "TypeError"),
    # Its process ends.
    ("sys.exit(0)", "no usable answer"),
    ("os._exit(0)", "no usable answer"),
    ("os.abort()", "no usable answer"),
    # Its answer doesn't fit the port's types.
    ("return [(0, 0.5)]", "no usable answer"),
    ("return [(0, 2**63)]", "no usable answer"),
    ("return [(-1, 5)]", "no usable answer"),
    ("globals()['estimate'] = lambda _: 10**13; return []", "no usable answer"),
    # Its answer breaks a rule.
    ("return [(12, 5)]", "there's no such kiosk"),
    ("return [(3, -5)]", "below zero"),
]


def copy_program():
    """Returns the copy, and its old_planner.py."""
    built = Path(os.environ["PROGRAM"])
    program = Path(shutil.copy(built, ".")).resolve()
    foreign = Path(shutil.copytree(f"{built}.foreign", f"{program}.foreign", symlinks=True))
    [planner] = foreign.glob("*/*/old_planner.py")
    shutil.rmtree(planner.parent / "__pycache__", ignore_errors=True)
    return program, planner


def main():
    program, planner = copy_program()
    source = planner.read_text()
    command = [program, EXAMPLE, "--depot", "-1.2864,36.8172", "--limit", "250000"]
    assert subprocess.run(command, capture_output=True).returncode == 0, "the copy doesn't run"

    wrong = []
    for fault, message in FAULTS:
        planner.write_text(f"{source}\nimport os, sys\ndef plan_route(*_):\n    {fault}\n")
        run = subprocess.run(command, capture_output=True, text=True, timeout=60)
        last_line = run.stderr.rstrip().rpartition("\n")[2]
        is_explained = last_line.startswith("cashrun: the old planner") and message in last_line
        if not (run.returncode == 1 and run.stdout == "" and is_explained):
            wrong.append(f"{fault}: exit code {run.returncode}\n{run.stdout}{run.stderr}")

    assert not wrong, "\n".join(wrong)


main()
