"""The Python side of legacy.stet. It only converts values for old_planner."""

import old_planner
from stet import Answer, Visit


def old_place(place):
    return (place.latitude, place.longitude)


def old_kiosk(kiosk):
    history = [(day.deposits, day.withdrawals) for day in kiosk.history]
    return old_planner.Kiosk(old_place(kiosk.place), kiosk.cash, kiosk.reserve, history)


def plan(kiosks, courier):
    old_kiosks = [old_kiosk(kiosk) for kiosk in kiosks]
    stops = old_planner.plan_route(
        old_kiosks, old_place(courier.depot), courier.starting_cash, courier.limit
    )
    return Answer(
        estimates=[old_planner.estimate(kiosk) for kiosk in old_kiosks],
        visits=[Visit(kiosk=index, amount=amount) for index, amount in stops],
    )
