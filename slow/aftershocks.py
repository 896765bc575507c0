#!/usr/bin/env python3
"""Lists and corrects one more earthquake, with a day's window, 2,000 others and 200,000 reports."""
import time
from concurrent.futures import ProcessPoolExecutor

from service import README_FORMULAS, TEN_MINUTES_AGO, join, post_crowd, running, set_up, timed, wait_for

QUAKES, RESIDENTS = 2000, 100
NEW_BEGAN = TEN_MINUTES_AGO + 300


def began(number):
    return TEN_MINUTES_AGO - 22 * 3600 + 39.6 * number


def reports_of(number):
    return [("a", began(i) + 2 + (number + i) % 9) for i in range(QUAKES)]


def news(kind, seconds):
    timed(kind, lambda: wait_for(lambda: fan.notices(kind, "new"), seconds))
    [notice] = fan.notices(kind, "new")
    return notice


with running(REPORTS_PER_HOUR="5000"):
    chief = set_up(formulas=dict(README_FORMULAS, window_seconds=86_400))
    for i in range(QUAKES):
        chief.put_quake(f"q{i}", began(i))
    with ProcessPoolExecutor(16) as pool:
        timed("post the reports", lambda: post_crowd(pool, range(RESIDENTS), reports_of))
    time.sleep(35)  # for the last corrections

    fan = join("fan", following=["a"])
    for i in range(5):
        assert join(f"other{i}").report("a", NEW_BEGAN + 3) == 201
    assert len(fan.notices("unconfirmed", None)) == 1

    chief.put_quake("new", NEW_BEGAN)
    deadline = time.monotonic() + 15
    news("confirmed", 15)
    picture = news("opened", deadline - time.monotonic())["picture"]
    assert (picture["residents"], picture["average_strength"]) == (5, 4.0)

    time.sleep(31)
    chief.put_quake("new", NEW_BEGAN, magnitude=5)
    picture = news("corrected", 30)["picture"]
    assert (picture["residents"], picture["magnitude"]) == (5, 5)
