#!/usr/bin/env python3
"""Has residents fill the server's memory, and then staff revise, withdraw and list.

MEMORY sets the server's limit.
"""
import itertools
import os
from concurrent.futures import ThreadPoolExecutor

from service import AN_HOUR_AGO, MAX_REPORTS, Client, Full, flood, join, running, set_up, timed, wait_for

MEMORY = os.environ.get("MEMORY", "64M")
numbers = itertools.count()


def post_until_refused(resident):
    """Returns the names that it used, and how many reports were saved."""
    names, saved = [], 0
    while True:
        names.append(resident.name)
        posted = resident.report_until_full(flood(AN_HOUR_AGO))
        saved += posted
        if posted < MAX_REPORTS:
            return names, saved
        try:
            resident = new_resident()
        except Full:
            return names, saved


def new_resident():
    return join(f"resident{next(numbers)}")


def has_pending(resident):
    cursor = ""
    while cursor is not None:
        page = resident.call("GET", "/reports?limit=200&cursor=" + cursor)
        if any(it["status"] == "pending" for it in page["items"]):
            return True
        cursor = page["next"]
    return False


with running(STET_MEMORY=MEMORY), ThreadPoolExecutor(16) as pool:
    chief, fan = set_up(), join("fan", following=["a"])
    chief.put_quake("big", AN_HOUR_AGO, magnitude=4.5)

    crowd = [new_resident() for _ in range(16)]
    posted = timed("fill the memory", lambda: list(pool.map(post_until_refused, crowd)))
    print(sum(saved for _, saved in posted), "reports")

    # People can still log in.
    chief, fan = Client("chief"), Client("fan")
    chief.put_quake("big", AN_HOUR_AGO, magnitude=5, status=200)
    chief.call("POST", "/quakes/big/withdraw", status=200)
    assert len(fan.notices("withdrawn", "big")) == 1
    residents = [Client(name) for names, _ in posted for name in names]
    timed("free the reports", lambda: wait_for(lambda: not any(map(has_pending, residents))))

    chief.put_quake("big2", AN_HOUR_AGO, magnitude=4.5, status=201)
    timed("list it again", lambda: wait_for(lambda: fan.notices("opened", "big2")))
