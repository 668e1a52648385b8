#!/usr/bin/env python3
"""Runs the built program, $PROGRAM, on generated kiosks, and audits what it prints.

Every figure is worked out again from the input and the printed stops, with none of the program's code.
"""

import functools
import math
import os
import random
import re
import subprocess
from collections import namedtuple
from decimal import ROUND_HALF_UP, Decimal
from fractions import Fraction

DEPOT = (-1.28, 36.82)

Kiosk = namedtuple("Kiosk", "place cash reserve deposits withdrawals opens closes", defaults=(0, 1440))
Shift = namedtuple("Shift", "start end speed stop_minutes")


def generate(rng, count, most):
    kiosks = {}
    for number in range(count):
        days = range(rng.randint(0, 4))
        kiosks[f"K{number}"] = Kiosk(
            place=(round(rng.uniform(-1.4, -1.15), 5), round(rng.uniform(36.7, 36.95), 5)),
            cash=rng.randint(0, most),
            reserve=rng.randint(0, most),
            deposits=[rng.randint(0, most) for _ in days],
            withdrawals=[rng.randint(0, most) for _ in days],
        )
    return kiosks


def with_hours(rng, kiosks):
    """Gives about half of the kiosks shorter hours."""
    for name in rng.sample(list(kiosks), len(kiosks) // 2):
        opens = rng.randint(360, 960)
        kiosks[name] = kiosks[name]._replace(opens=opens, closes=opens + rng.randint(1, 480))
    return kiosks


def clock(minutes):
    return "%02d:%02d" % divmod(minutes, 60)


def shift_options(shift):
    hours = f"{clock(shift.start)}-{clock(shift.end)}"
    return "--shift", hours, "--speed", str(shift.speed), "--stop-minutes", str(shift.stop_minutes)


def run(kiosks, start, limit, *more_options):
    with open("kiosks.csv", "w") as file:
        print("name,latitude,longitude,cash,reserve,deposits,withdrawals,opens,closes", file=file)
        for name, kiosk in kiosks.items():
            history = [";".join(map(str, days)) for days in (kiosk.deposits, kiosk.withdrawals)]
            hours = clock(kiosk.opens), clock(kiosk.closes)
            print(name, *kiosk.place, kiosk.cash, kiosk.reserve, *history, *hours, sep=",", file=file)

    options = ["--depot", "%s,%s" % DEPOT, "--start", str(start), "--limit", str(limit)]
    command = [os.environ["PROGRAM"], "kiosks.csv", *options, *more_options]
    return subprocess.run(command, capture_output=True, text=True)


def plans(*arguments):
    result = run(*arguments)
    assert result.returncode == 0, result.stderr
    return result.stdout


def estimate(kiosk):
    flows = [paid_in - paid_out for paid_in, paid_out in zip(kiosk.deposits, kiosk.withdrawals)]
    repeated = [flow for day, flow in enumerate(flows) for _ in range(day + 1)]
    return kiosk.cash - kiosk.reserve + (sum(repeated) // len(repeated) if repeated else 0)


def nearest(amount, unit):
    below = amount - amount % unit
    return below if amount - below < below + unit - amount else below + unit


def spare_cash(kiosk, unit=1):
    above_reserve = max(kiosk.cash - kiosk.reserve, 0)
    exact = max(min(estimate(kiosk), above_reserve), 0)
    return min(nearest(exact, unit), above_reserve // unit * unit)


def shortage(kiosk, unit=1):
    return nearest(max(-estimate(kiosk), 0), unit)


@functools.cache
def point(place):
    north, east = map(math.radians, place)
    return (math.cos(north) * math.cos(east), math.cos(north) * math.sin(east), math.sin(north))


def distance(a, b):
    """In whole metres."""
    return round(2 * 6_371_000 * math.asin(math.dist(point(a), point(b)) / 2))


def nearest_first(kiosks, start, limit):
    """The stops that NOTES.md says the old planner makes, as (name, collected, delivered, carried)."""
    waiting = {name: (spare_cash(kiosk), shortage(kiosk)) for name, kiosk in kiosks.items()}
    here, cash, stops = DEPOT, start, []
    while True:
        choices = []
        for row, (name, (spare, need)) in enumerate(waiting.items()):
            moved = (min(spare, limit - cash), min(need, cash))
            if any(moved):
                in_part = moved != (spare, need)
                choices.append((in_part, distance(here, kiosks[name].place), row, name, *moved))
        if not choices:
            return stops

        *_, name, collected, delivered = min(choices)
        here, cash = kiosks[name].place, cash + collected - delivered
        stops.append((name, collected, delivered, cash))
        del waiting[name]


def drive(shift, a, b):
    """In whole minutes."""
    return math.ceil(Fraction(distance(a, b), 1000) / shift.speed * 60)


def stop_times(shift, here, now, kiosk):
    arrive = now + drive(shift, here, kiosk.place)
    return arrive, max(arrive, kiosk.opens) + shift.stop_minutes


def fits(shift, here, now, kiosk):
    _, leave = stop_times(shift, here, now, kiosk)
    return leave <= kiosk.closes and leave + drive(shift, kiosk.place, DEPOT) <= shift.end


def trimmed(stops, kiosks, start, limit, shift, unit):
    """The stops that are left of a route once it's rounded and cut to any shift by hand."""
    here, now, cash, kept = DEPOT, shift and shift.start, start, []
    for name, *_ in stops:
        kiosk = kiosks[name]
        collected, delivered = min(spare_cash(kiosk, unit), limit - cash), min(shortage(kiosk, unit), cash)
        if (collected or delivered) and (not shift or fits(shift, here, now, kiosk)):
            if shift:
                _, now = stop_times(shift, here, now, kiosk)
            here, cash = kiosk.place, cash + collected - delivered
            kept.append((name, collected, delivered, cash))
    return kept


def kilometres(metres):
    return f"{(Decimal(metres) / 1000).quantize(Decimal('0.1'), ROUND_HALF_UP):,}"


def number(cell):
    return int(cell.replace(",", "").strip() or 0)


def read_stops(section):
    """Returns (name, collected, delivered, carried) for each stop, by where its columns end."""
    _title, header, _leaving, *rows, _back, _account = section.splitlines()
    left = header.index("Kiosk") + len("Back at depot")
    if "Leave" in header:
        left = header.index("Leave") + len("Leave")
    collect, deliver = (header.index(word) + len(word) for word in ("Collect", "Deliver"))
    return [
        (row.split()[1], number(row[left:collect]), number(row[collect:deliver]), number(row[deliver:]))
        for row in rows
    ]


def audit_times(kiosks, shift, section):
    """Returns the time at which the courier is back."""
    here, now, expected = DEPOT, shift.start, [shift.start]
    for name, *_ in read_stops(section):
        kiosk = kiosks[name]
        arrive, now = stop_times(shift, here, now, kiosk)
        assert kiosk.opens <= now - shift.stop_minutes and now <= kiosk.closes, name
        here = kiosk.place
        expected += [arrive, now]

    back = now + drive(shift, here, DEPOT)
    assert back <= shift.end, "the courier is back late"
    assert re.findall(r"\d+:\d+", section) == [*map(clock, expected), clock(back)], "a time is wrong"
    return back


def audit_plan(kiosks, start, limit, shift, unit, section, summary):
    """Returns the plan's unmet need for each kiosk, and its rank, where lower is better."""
    stops = read_stops(section)
    assert len({name for name, *_ in stops}) == len(stops), "a kiosk is visited twice"

    need = {name: shortage(kiosk, unit) for name, kiosk in kiosks.items()}
    spare = {name: spare_cash(kiosk, unit) for name, kiosk in kiosks.items()}
    cash = [start]
    for name, collected, delivered, carried in stops:
        cash.append(cash[-1] + collected - delivered)
        need[name] -= delivered
        spare[name] -= collected
        assert carried == cash[-1] and 0 <= carried <= limit, name
        assert collected % unit == 0 and delivered % unit == 0, name
        assert need[name] >= 0 and spare[name] >= 0, name
        assert collected == 0 or kiosks[name].cash - collected >= kiosks[name].reserve, name

    account = [number(cell) for cell in re.findall(r"[\d,]+", section.splitlines()[-1])]
    assert account == [start, sum(s[1] for s in stops), sum(s[2] for s in stops), cash[-1]]

    places = [DEPOT, *(kiosks[name].place for name, *_ in stops), DEPOT]
    metres = sum(distance(a, b) for a, b in zip(places, places[1:]))
    unmet, left = sum(need.values()), sum(spare.values())
    count, km, *amounts = summary.split()[2:]
    if shift:
        assert amounts.pop() == clock(audit_times(kiosks, shift, section)), summary
    assert km == kilometres(metres) and number(count) == len(stops), summary
    assert list(map(number, amounts)) == [unmet, left, min(cash), max(cash)], summary
    return need, (unmet, left, metres)


def audit(kiosks, start, limit, shift=None, unit=1):
    options = shift_options(shift) if shift else ()
    if unit != 1:
        options += ("--round", str(unit))
    new, *still_short, old, comparison = plans(kiosks, start, limit, *options).split("\n\n")
    _header, old_summary, new_summary = comparison.splitlines()
    _, old_rank = audit_plan(kiosks, start, limit, shift, unit, old, old_summary)
    need, new_rank = audit_plan(kiosks, start, limit, shift, unit, new, new_summary)
    old_stops = nearest_first(kiosks, start, limit)
    if shift or unit != 1:
        old_stops = trimmed(old_stops, kiosks, start, limit, shift, unit)
    assert read_stops(old) == old_stops, "the old plan isn't nearest first"
    assert new_rank <= old_rank, "the new plan is worse"

    listed = [row.split() for section in still_short for row in section.splitlines()[1:]]
    assert [(name, number(cell)) for name, cell, *_ in listed] == [n for n in need.items() if n[1] > 0]
    for name, _, *note in listed:
        is_reached = not shift or fits(shift, DEPOT, shift.start, kiosks[name])
        assert " ".join(note) == ("" if is_reached else "out of reach"), name
    return old_rank, new_rank


def audit_radius(kiosks):
    """The least radius that holds every kiosk changes no plan, and one kilometre less is refused."""
    distances = [distance(DEPOT, kiosk.place) for kiosk in kiosks.values()]
    least = math.ceil(max(distances) / 1000)
    assert plans(kiosks, 0, 100, "--radius", str(least)) == plans(kiosks, 0, 100, "--radius", "25000")

    line, metres = next((line, m) for line, m in enumerate(distances, 2) if m > 1000 * (least - 1))
    result = run(kiosks, 0, 100, "--radius", str(least - 1))
    assert (result.returncode, result.stdout) == (2, ""), "a distant kiosk was accepted"
    assert f"line {line}: this kiosk is {metres / 1000:,.3f} km" in result.stderr, result.stderr


def audit_plain_runs():
    rng = random.Random(1)

    # Tiny amounts make ties and exact fits common, and the largest ones try the arithmetic.
    for most in (3, 100_000, 10**12):
        for _ in range(12):
            limit = rng.randint(0, most)
            audit(generate(rng, rng.randint(1, 25), most), rng.randint(0, limit), limit)

    # With this many kiosks, the route that's found depends on how the search is shaken.
    kiosks = generate(random.Random(2), 80, 150_000)
    assert plans(kiosks, 50_000, 250_000) == plans(kiosks, 50_000, 250_000), "two runs differ"

    old_rank, new_rank = audit(generate(rng, 1500, 150_000), 50_000, 250_000)
    assert new_rank < old_rank, "a large route wasn't improved"


def audit_half_tenths():
    """These round trips end halfway between two tenths of a kilometre."""
    for metres in (49_150, 49_250):
        place = (DEPOT[0] + math.degrees(metres / 2 / 6_371_000), DEPOT[1])
        old_rank, _ = audit({"K0": Kiosk(place, 1, 0, [], [])}, 0, 1)
        assert old_rank == (0, 0, metres)


def audit_slips():
    """A kiosk is moved within the town, then anywhere, and then to the far side of the Earth."""
    rng = random.Random(3)
    slips = [(rng.uniform(-90, 90), rng.uniform(-180, 180)) for _ in range(4)]
    for place in (DEPOT, *slips, (-DEPOT[0], DEPOT[1] - 180)):
        kiosks = generate(rng, 10, 100)
        kiosks["K4"] = kiosks["K4"]._replace(place=place)
        audit_radius(kiosks)


def audit_shifts():
    rng = random.Random(4)
    for most in (3, 100_000, 10**12):
        for _ in range(10):
            kiosks = with_hours(rng, generate(rng, rng.randint(1, 25), most))
            limit, start = rng.randint(0, most), rng.randint(0, 900)
            speed, stop_minutes = rng.choice((1, 7, 20, 45, 200)), rng.choice((0, 1, 10, 25, 240))
            shift = Shift(start, rng.randint(start + 1, 1440), speed, stop_minutes)
            audit(kiosks, rng.randint(0, limit), limit, shift)

    day = Shift(8 * 60, 17 * 60, 20, 10)
    arguments = (with_hours(rng, generate(rng, 60, 150_000)), 0, 250_000, *shift_options(day))
    assert plans(*arguments) == plans(*arguments), "two runs with a shift differ"

    old_rank, new_rank = audit(with_hours(rng, generate(rng, 1000, 150_000)), 50_000, 250_000, day)
    assert new_rank[0] < old_rank[0], "no more need was met in a large town"


def audit_rounding():
    rng = random.Random(5)

    # With small amounts, halves, figures that round to 0 and clashes with the reserve are common.
    for most, units in ((12, (2, 3, 4, 10)), (100_000, (50, 1000, 100_000)), (10**12, (7, 99_999))):
        for unit in units:
            for shift in (None, Shift(8 * 60, rng.randint(10 * 60, 17 * 60), 20, 10)):
                kiosks = with_hours(rng, generate(rng, rng.randint(1, 25), most))
                units_carried = rng.randint(1, most // unit)
                audit(kiosks, unit * rng.randint(0, units_carried), unit * units_carried, shift, unit)

    kiosks = generate(rng, 40, 150_000)
    assert plans(kiosks, 501, 249_999) == plans(kiosks, 501, 249_999, "--round", "1"), "--round 1 differs"

    old_rank, new_rank = audit(generate(rng, 1000, 150_000), 50_000, 250_000, unit=1000)
    assert new_rank < old_rank, "a large rounded route wasn't improved"


def main():
    audit_plain_runs()
    audit_half_tenths()
    audit_slips()
    audit_shifts()
    audit_rounding()


main()
