#!/usr/bin/env python3
"""Keeps revising an earthquake that a crowd has felt, while a distant town waits for its news.

RESIDENTS=20 PAUSE=1 revises 100,000 reports once a second.
"""
import os
import time
from concurrent.futures import ThreadPoolExecutor
from threading import Event

from service import MAX_REPORTS, README_FORMULAS, Client, running, timed, wait_for

RESIDENTS = int(os.environ.get("RESIDENTS", 6))
PAUSE = float(os.environ.get("PAUSE", 0.1))
FAR, EARLIER = (40, 40), -7200


def post_reports(number):
    resident = Client(f"resident{number}", "/join")
    for i in range(MAX_REPORTS):
        assert resident.report("a", i / 100) == 201


def keep_revising(has_begun, is_over):
    staff, magnitude = Client("chief"), 4.6
    while not is_over.wait(PAUSE):
        staff.put_quake("big", magnitude=magnitude)
        has_begun.set()
        magnitude = 4.5 if magnitude == 4.6 else 4.6


def check_news(chief, ann, fan):
    deadline = time.monotonic() + 15

    def picture_in(kind, quake):
        timed(f"{kind} {quake}", lambda: wait_for(lambda: fan.notices(kind, quake), deadline - time.monotonic()))
        [notice] = fan.notices(kind, quake)
        return notice["picture"]["magnitude"], notice["picture"]["residents"]

    assert ann.report("far", 3) == 201
    chief.put_quake("old", EARLIER, 4.5, FAR)
    assert picture_in("corrected", "old") == (4.5, 1)
    assert not fan.call("GET", "/towns/far/threads/old")["is_updating"]
    assert picture_in("opened", "small") == (4, 1)


with running(), ThreadPoolExecutor(8) as pool:
    chief, ann, fan = Client("chief"), Client("ann", "/join"), Client("fan", "/join")
    chief.call("PUT", "/formulas", README_FORMULAS)
    for town, place in [("a", (0, 0)), ("far", FAR)]:
        chief.put_town(town, *place)
        fan.call("PUT", "/follows/" + town)

    chief.put_quake("big", magnitude=4.5)
    chief.put_quake("old", EARLIER, place=FAR)
    chief.put_quake("small", place=FAR)
    assert ann.report("far", EARLIER + 3) == 201
    wait_for(lambda: fan.notices("opened", "old"))
    quiet_until = time.monotonic() + 30
    timed("post the crowd's reports", lambda: list(pool.map(post_reports, range(RESIDENTS))))
    time.sleep(max(0, quiet_until - time.monotonic()))

    # The first connections may have been closed by now, as idle.
    clients = Client("chief"), Client("ann"), Client("fan")
    has_begun, is_over = Event(), Event()
    revisions = pool.submit(keep_revising, has_begun, is_over)
    try:
        assert has_begun.wait(60)
        check_news(*clients)
    finally:
        is_over.set()
        revisions.result()
