#!/usr/bin/env python3
"""Has residents fill the server's memory, and then staff revise, withdraw and list.

MEMORY sets the server's limit.
"""
import itertools
import os
from concurrent.futures import ThreadPoolExecutor

from service import MAX_REPORTS, README_FORMULAS, Client, Full, running, timed, wait_for

MEMORY = os.environ.get("MEMORY", "64M")
numbers = itertools.count()


def post_until_refused(resident):
    """Returns the names that it used, and how many reports were saved."""
    names, saved = [], 0
    while True:
        names.append(resident.name)
        for i in range(MAX_REPORTS):
            status = resident.report("a", i / 100)
            if status == 507:
                return names, saved
            assert status == 201, status
            saved += 1
        try:
            resident = new_resident()
        except Full:
            return names, saved


def new_resident():
    return Client(f"resident{next(numbers)}", "/join")


def has_pending(resident):
    cursor = ""
    while cursor is not None:
        page = resident.call("GET", "/reports?limit=200&cursor=" + cursor)
        if any(it["status"] == "pending" for it in page["items"]):
            return True
        cursor = page["next"]
    return False


with running(STET_MEMORY=MEMORY), ThreadPoolExecutor(16) as pool:
    chief, fan = Client("chief"), Client("fan", "/join")
    chief.call("PUT", "/formulas", README_FORMULAS)
    chief.put_town("a", 0, 0)
    fan.call("PUT", "/follows/a")
    chief.put_quake("big", magnitude=4.5)

    crowd = [new_resident() for _ in range(16)]
    posted = timed("fill the memory", lambda: list(pool.map(post_until_refused, crowd)))
    print(sum(saved for _, saved in posted), "reports")

    chief, fan = Client("chief"), Client("fan")
    chief.put_quake("big", magnitude=5, status=200)
    chief.call("POST", "/quakes/big/withdraw", status=200)
    assert len(fan.notices("withdrawn", "big")) == 1
    residents = [Client(name) for names, _ in posted for name in names]
    timed("free the reports", lambda: wait_for(lambda: not any(map(has_pending, residents))))

    chief.put_quake("big2", magnitude=4.5, status=201)
    timed("list it again", lambda: wait_for(lambda: fan.notices("opened", "big2")))
