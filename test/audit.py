#!/usr/bin/env python3
"""Runs the built program, $PROGRAM, on generated kiosks, and audits what it prints.

Every figure is worked out again from the input and the printed stops, with none of the program's code.
"""

import functools
import math
import os
import random
import re
import subprocess
from collections import namedtuple
from decimal import ROUND_HALF_UP, Decimal

DEPOT = (-1.28, 36.82)

Kiosk = namedtuple("Kiosk", "place cash reserve deposits withdrawals")


def generate(rng, count, most):
    kiosks = {}
    for number in range(count):
        days = range(rng.randint(0, 4))
        kiosks[f"K{number}"] = Kiosk(
            place=(round(rng.uniform(-1.4, -1.15), 5), round(rng.uniform(36.7, 36.95), 5)),
            cash=rng.randint(0, most),
            reserve=rng.randint(0, most),
            deposits=[rng.randint(0, most) for _ in days],
            withdrawals=[rng.randint(0, most) for _ in days],
        )
    return kiosks


def run(kiosks, start, limit, *more_options):
    with open("kiosks.csv", "w") as file:
        print("name,latitude,longitude,cash,reserve,deposits,withdrawals", file=file)
        for name, kiosk in kiosks.items():
            history = [";".join(map(str, days)) for days in (kiosk.deposits, kiosk.withdrawals)]
            print(name, *kiosk.place, kiosk.cash, kiosk.reserve, *history, sep=",", file=file)

    options = ["--depot", "%s,%s" % DEPOT, "--start", str(start), "--limit", str(limit)]
    command = [os.environ["PROGRAM"], "kiosks.csv", *options, *more_options]
    return subprocess.run(command, capture_output=True, text=True)


def plans(*arguments):
    result = run(*arguments)
    assert result.returncode == 0, result.stderr
    return result.stdout


def estimate(kiosk):
    flows = [paid_in - paid_out for paid_in, paid_out in zip(kiosk.deposits, kiosk.withdrawals)]
    repeated = [flow for day, flow in enumerate(flows) for _ in range(day + 1)]
    return kiosk.cash - kiosk.reserve + (sum(repeated) // len(repeated) if repeated else 0)


def spare_cash(kiosk):
    return max(min(estimate(kiosk), kiosk.cash - kiosk.reserve), 0)


def shortage(kiosk):
    return max(-estimate(kiosk), 0)


@functools.cache
def point(place):
    north, east = map(math.radians, place)
    return (math.cos(north) * math.cos(east), math.cos(north) * math.sin(east), math.sin(north))


def distance(a, b):
    """In whole metres."""
    return round(2 * 6_371_000 * math.asin(math.dist(point(a), point(b)) / 2))


def nearest_first(kiosks, start, limit):
    """The stops that NOTES.md says the old planner makes, as (name, collected, delivered, carried)."""
    waiting = {name: (spare_cash(kiosk), shortage(kiosk)) for name, kiosk in kiosks.items()}
    here, cash, stops = DEPOT, start, []
    while True:
        choices = []
        for row, (name, (spare, need)) in enumerate(waiting.items()):
            moved = (min(spare, limit - cash), min(need, cash))
            if any(moved):
                in_part = moved != (spare, need)
                choices.append((in_part, distance(here, kiosks[name].place), row, name, *moved))
        if not choices:
            return stops

        *_, name, collected, delivered = min(choices)
        here, cash = kiosks[name].place, cash + collected - delivered
        stops.append((name, collected, delivered, cash))
        del waiting[name]


def kilometres(metres):
    return f"{(Decimal(metres) / 1000).quantize(Decimal('0.1'), ROUND_HALF_UP):,}"


def number(cell):
    return int(cell.replace(",", "").strip() or 0)


def read_stops(section):
    """Returns (name, collected, delivered, carried) for each stop, by where its columns end."""
    _title, header, _leaving, *rows, _back, _account = section.splitlines()
    left = header.index("Kiosk") + len("Back at depot")
    collect, deliver = (header.index(word) + len(word) for word in ("Collect", "Deliver"))
    return [
        (row.split()[1], number(row[left:collect]), number(row[collect:deliver]), number(row[deliver:]))
        for row in rows
    ]


def audit_plan(kiosks, start, limit, section, summary):
    """Returns the plan's unmet need for each kiosk, and its rank, where lower is better."""
    stops = read_stops(section)
    assert len({name for name, *_ in stops}) == len(stops), "a kiosk is visited twice"

    need = {name: shortage(kiosk) for name, kiosk in kiosks.items()}
    spare = {name: spare_cash(kiosk) for name, kiosk in kiosks.items()}
    cash = [start]
    for name, collected, delivered, carried in stops:
        cash.append(cash[-1] + collected - delivered)
        need[name] -= delivered
        spare[name] -= collected
        assert carried == cash[-1] and 0 <= carried <= limit, name
        assert need[name] >= 0 and spare[name] >= 0, name
        assert collected == 0 or kiosks[name].cash - collected >= kiosks[name].reserve, name

    account = [number(cell) for cell in re.findall(r"[\d,]+", section.splitlines()[-1])]
    assert account == [start, sum(s[1] for s in stops), sum(s[2] for s in stops), cash[-1]]

    places = [DEPOT, *(kiosks[name].place for name, *_ in stops), DEPOT]
    metres = sum(distance(a, b) for a, b in zip(places, places[1:]))
    unmet, left = sum(need.values()), sum(spare.values())
    count, km, *amounts = summary.split()[2:]
    assert km == kilometres(metres) and number(count) == len(stops), summary
    assert list(map(number, amounts)) == [unmet, left, min(cash), max(cash)], summary
    return need, (unmet, left, metres)


def audit(kiosks, start, limit):
    new, *still_short, old, comparison = plans(kiosks, start, limit).split("\n\n")
    _header, old_summary, new_summary = comparison.splitlines()
    _, old_rank = audit_plan(kiosks, start, limit, old, old_summary)
    need, new_rank = audit_plan(kiosks, start, limit, new, new_summary)
    assert read_stops(old) == nearest_first(kiosks, start, limit), "the old plan isn't nearest first"
    assert new_rank <= old_rank, "the new plan is worse"

    listed = [row.split() for section in still_short for row in section.splitlines()[1:]]
    assert [(name, number(cell)) for name, cell in listed] == [n for n in need.items() if n[1] > 0]
    return old_rank, new_rank


def audit_radius(kiosks):
    """The least radius that holds every kiosk changes no plan, and one kilometre less is refused."""
    distances = [distance(DEPOT, kiosk.place) for kiosk in kiosks.values()]
    least = math.ceil(max(distances) / 1000)
    assert plans(kiosks, 0, 100, "--radius", str(least)) == plans(kiosks, 0, 100, "--radius", "25000")

    line, metres = next((line, m) for line, m in enumerate(distances, 2) if m > 1000 * (least - 1))
    result = run(kiosks, 0, 100, "--radius", str(least - 1))
    assert (result.returncode, result.stdout) == (2, ""), "a distant kiosk was accepted"
    assert f"line {line}: this kiosk is {metres / 1000:,.3f} km" in result.stderr, result.stderr


def main():
    rng = random.Random(1)

    # Tiny amounts make ties and exact fits common, and the largest ones try the arithmetic.
    for most in (3, 100_000, 10**12):
        for _ in range(12):
            limit = rng.randint(0, most)
            audit(generate(rng, rng.randint(1, 25), most), rng.randint(0, limit), limit)

    # These round trips end halfway between two tenths of a kilometre.
    for metres in (49_150, 49_250):
        place = (DEPOT[0] + math.degrees(metres / 2 / 6_371_000), DEPOT[1])
        old_rank, _ = audit({"K0": Kiosk(place, 1, 0, [], [])}, 0, 1)
        assert old_rank == (0, 0, metres)

    # A kiosk is moved within the town, then anywhere, and then to the far side of the Earth.
    anywhere = random.Random(3)
    slips = [(anywhere.uniform(-90, 90), anywhere.uniform(-180, 180)) for _ in range(4)]
    for place in (DEPOT, *slips, (-DEPOT[0], DEPOT[1] - 180)):
        kiosks = generate(anywhere, 10, 100)
        kiosks["K4"] = kiosks["K4"]._replace(place=place)
        audit_radius(kiosks)

    # With this many kiosks, the route that's found depends on how the search is shaken.
    kiosks = generate(random.Random(2), 80, 150_000)
    assert plans(kiosks, 50_000, 250_000) == plans(kiosks, 50_000, 250_000), "two runs differ"

    old_rank, new_rank = audit(generate(rng, 1500, 150_000), 50_000, 250_000)
    assert new_rank < old_rank, "a large route wasn't improved"


main()
