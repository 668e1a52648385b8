"""The old cash run planner. It needs nothing but Python.

It estimates each kiosk's surplus or shortage, and then keeps sending the courier to the nearest
kiosk that can be served. Money is in whole shillings, and a place is (latitude, longitude).
"""

import math
from collections import namedtuple

EARTH_RADIUS_KM = 6371.0

# history has a (deposits, withdrawals) pair for each recent day, oldest first.
Kiosk = namedtuple("Kiosk", "place cash reserve history")


def expected_inflow(history):
    """The cash that a kiosk should gain in the coming day, which is negative if it should lose some.

    This is an average in which the oldest day counts once, the next twice, and so on. It's rounded
    down, to err on the side of leaving cash in the kiosk.
    """
    if not history:
        return 0
    total = sum(
        weight * (deposits - withdrawals)
        for weight, (deposits, withdrawals) in enumerate(history, start=1)
    )
    return total // sum(range(1, len(history) + 1))


def estimate(kiosk):
    """How far above its reserve a kiosk should end the coming day. A shortage is negative."""
    return kiosk.cash + expected_inflow(kiosk.history) - kiosk.reserve


def full_amount(kiosk):
    """What to collect from a kiosk, or to deliver if it's negative, to serve it in full."""
    # An estimated surplus may count deposits that haven't been made yet.
    return min(estimate(kiosk), max(kiosk.cash - kiosk.reserve, 0))


def distance_km(a, b):
    north = math.sin(math.radians(b[0] - a[0]) / 2)
    east = math.sin(math.radians(b[1] - a[1]) / 2)
    narrowing = math.cos(math.radians(a[0])) * math.cos(math.radians(b[0]))
    haversine = min(north * north + narrowing * east * east, 1.0)
    return 2 * EARTH_RADIUS_KM * math.asin(math.sqrt(haversine))


def distance_metres(a, b):
    """In whole metres, so that the rounding errors of floats don't decide a tie."""
    return round(1000 * distance_km(a, b))


def plan_route(kiosks, depot, starting_cash, limit):
    """Returns the stops, as (index in kiosks, amount). A delivery's amount is negative.

    Each stop is the nearest kiosk that can be served in full. If there's none, it's the nearest that
    can be served in part. A tie goes to the earlier kiosk.
    """
    amounts = [full_amount(kiosk) for kiosk in kiosks]
    waiting = [index for index, amount in enumerate(amounts) if amount != 0]
    here, cash, stops = depot, starting_cash, []

    while True:
        choices = [index for index in waiting if 0 <= cash + amounts[index] <= limit]
        if not choices:
            choices = [index for index in waiting if (cash < limit if amounts[index] > 0 else cash > 0)]
        if not choices:
            return stops

        nearest = min(choices, key=lambda index: distance_metres(here, kiosks[index].place))
        amount = max(-cash, min(amounts[nearest], limit - cash))
        stops.append((nearest, amount))
        waiting.remove(nearest)
        here = kiosks[nearest].place
        cash += amount
