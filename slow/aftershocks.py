#!/usr/bin/env python3
"""Lists and corrects one more earthquake, with a day's window, 2,000 others and 200,000 reports."""
import time
from concurrent.futures import ProcessPoolExecutor

from service import README_FORMULAS, Client, running, timed, wait_for

QUAKES, RESIDENTS = 2000, 100
T = 3000  # ten minutes ago


def began(number):
    return T - 22 * 3600 + 39.6 * number


def post_reports(number):
    resident = Client(f"resident{number}", "/join")
    for i in range(QUAKES):
        assert resident.report("a", began(i) + 2 + (number + i) % 9) == 201


def news(kind, seconds):
    timed(kind, lambda: wait_for(lambda: fan.notices(kind, "new"), seconds))
    [notice] = fan.notices(kind, "new")
    return notice


with running(REPORTS_PER_HOUR="5000"):
    chief = Client("chief")
    chief.call("PUT", "/formulas", dict(README_FORMULAS, window_seconds=86_400))
    chief.put_town("a", 0, 0)
    for i in range(QUAKES):
        chief.put_quake(f"q{i}", began(i))
    with ProcessPoolExecutor(16) as pool:
        timed("post the reports", lambda: list(pool.map(post_reports, range(RESIDENTS))))
    time.sleep(35)  # for the last corrections

    chief, fan = Client("chief"), Client("fan", "/join")
    fan.call("PUT", "/follows/a")
    for i in range(5):
        assert Client(f"other{i}", "/join").report("a", T + 303) == 201
    assert len(fan.notices("unconfirmed", None)) == 1

    chief.put_quake("new", T + 300)
    deadline = time.monotonic() + 15
    news("confirmed", 15)
    picture = news("opened", deadline - time.monotonic())["picture"]
    assert (picture["residents"], picture["average_strength"]) == (5, 4.0)

    time.sleep(31)
    chief.put_quake("new", T + 300, magnitude=5)
    picture = news("corrected", 30)["picture"]
    assert (picture["residents"], picture["magnitude"]) == (5, 5)
