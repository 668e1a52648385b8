#!/usr/bin/env python3
"""Times the built program, $PROGRAM, on 5,000 kiosks of which only about 40 fit the shift.

Stops of 0 minutes should take about as long to plan as stops of 1. The two runs are made side by side,
so that a slow or busy machine affects them alike.
"""

import os
import random
import re
import subprocess
import time


def write_kiosks():
    rng = random.Random(1)
    with open("kiosks.csv", "w") as file:
        print("name,latitude,longitude,cash,reserve,deposits,withdrawals", file=file)
        for number in range(5000):
            place = round(rng.uniform(-1.4, -1.15), 5), round(rng.uniform(36.7, 36.95), 5)
            print(f"K{number}", *place, rng.randint(0, 200_000), 100_000, "", "", sep=",", file=file)


def start(stop_minutes):
    options = f"--depot -1.28,36.82 --limit 250000 --shift 8:00-9:00 --stop-minutes {stop_minutes}"
    with open(f"plans{stop_minutes}.txt", "w") as plans:
        return subprocess.Popen([os.environ["PROGRAM"], "kiosks.csv", *options.split()], stdout=plans)


def delivered(stop_minutes):
    """By the new plan."""
    with open(f"plans{stop_minutes}.txt") as plans:
        return int(re.search(r"([\d,]+) delivered", plans.read())[1].replace(",", ""))


def main():
    write_kiosks()
    began = time.monotonic()
    instant, brief = start(0), start(1)
    try:
        assert brief.wait() == 0
        assert instant.wait(timeout=2 * (time.monotonic() - began)) == 0
    finally:
        instant.kill()

    assert delivered(0) > delivered(1), "the time that was saved at the stops met no more need"


main()
