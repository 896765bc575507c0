#!/usr/bin/env python3
"""Fills the server's memory with the reports that grow the most, and then lists their earthquakes.

Each report is unexplained at first, and then counts for an earthquake with the longest id. Staff
then use up their own room too, and can still withdraw. MEGABYTES sets the server's limit.
"""
import itertools
import os
from concurrent.futures import ThreadPoolExecutor

from service import AN_HOUR_AGO, PASSWORD, Full, join, running, set_up, timed, wait_for

MEGABYTES = int(os.environ.get("MEGABYTES", 48))
QUAKES = 1000
APART = 1300
TOWN = "t" * 64


def began(number):
    return AN_HOUR_AGO - APART * number


def list_all(prefix, magnitude):
    names = [f"{prefix}-{i}".ljust(64, "-") for i in range(QUAKES)]
    for i, name in enumerate(names):
        chief.put_quake(name, began(i), magnitude)
    return names


def wait_for_openings(names):
    wait_for(lambda: fan.notices("opened", names[0]) and fan.notices("opened", names[-1]))


def withdraw_all(names):
    for name in names:
        chief.call("POST", f"/quakes/{name}/withdraw")
    assert len(fan.notices("withdrawn", names[0])) == len(fan.notices("withdrawn", names[-1])) == 1


with running(STET_MEMORY=f"{MEGABYTES}M"), ThreadPoolExecutor(8) as pool:
    chief, fan = set_up({TOWN: (0, 0), "other": (0, 0)}), join("fan", following=[TOWN])
    crowd = [join(f"resident{i}") for i in range(2 * MEGABYTES)]
    reports = [(TOWN, began(i) + 3) for i in range(QUAKES)]
    saved = timed("fill the memory", lambda: list(pool.map(lambda it: it.report_until_full(reports), crowd)))
    assert min(saved) < QUAKES

    first = timed("list", lambda: list_all("first", 4))
    wait_for_openings(first)
    timed("revise", lambda: list_all("first", 4.1))
    assert fan.call("GET", f"/towns/{TOWN}/threads/{first[0]}")["residents"] == sum(map(bool, saved))

    fan.call("PUT", "/follows/other", status=507)
    fan.call("POST", "/join", {"name": "latecomer", "password": PASSWORD}, status=507)

    timed("withdraw", lambda: withdraw_all(first))
    again = timed("list again", lambda: list_all("again", 4))
    wait_for_openings(again)

    # Each round fits better than the last, and so adds to the record of who was told.
    try:
        for number in itertools.count(1):
            list_all(f"rival{number}", (400 + number) / 100)
    except Full:
        print("staff's room ran out in round", number)

    # These explain no reports, so each is small enough that the store would take it from its reserve.
    try:
        for number in itertools.count():
            chief.put_quake(f"lone-{number}".ljust(64, "-"), began(QUAKES + number))
    except Full:
        print("there was room for", number, "more with no reports")
    timed("withdraw with no room left", lambda: withdraw_all(again[:100]))
