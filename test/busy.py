#!/usr/bin/env python3
"""Keeps revising an earthquake that a crowd has felt, while a distant town waits for its news.

RESIDENTS=20 PAUSE=1 revises 100,000 reports once a second.
"""
import os
import time
from concurrent.futures import ThreadPoolExecutor
from threading import Event

from service import AN_HOUR_AGO, Client, flood, join, post_crowd, running, set_up, timed, wait_for

RESIDENTS = int(os.environ.get("RESIDENTS", 6))
PAUSE = float(os.environ.get("PAUSE", 0.1))
FAR, THREE_HOURS_AGO = (40, 40), AN_HOUR_AGO - 7200


def keep_revising(has_begun, is_over):
    staff, magnitude = Client("chief"), 4.6
    while not is_over.wait(PAUSE):
        staff.put_quake("big", AN_HOUR_AGO, magnitude=magnitude)
        has_begun.set()
        magnitude = 4.5 if magnitude == 4.6 else 4.6


def check_news():
    deadline = time.monotonic() + 15

    def picture_in(kind, quake):
        timed(f"{kind} {quake}", lambda: wait_for(lambda: fan.notices(kind, quake), deadline - time.monotonic()))
        [notice] = fan.notices(kind, quake)
        return notice["picture"]["magnitude"], notice["picture"]["residents"]

    assert ann.report("far", AN_HOUR_AGO + 3) == 201
    chief.put_quake("old", THREE_HOURS_AGO, 4.5, FAR)
    assert picture_in("corrected", "old") == (4.5, 1)
    assert not fan.call("GET", "/towns/far/threads/old")["is_updating"]
    assert picture_in("opened", "small") == (4, 1)


with running(), ThreadPoolExecutor(8) as pool:
    chief = set_up({"a": (0, 0), "far": FAR})
    ann, fan = join("ann"), join("fan", following=["a", "far"])
    chief.put_quake("big", AN_HOUR_AGO, magnitude=4.5)
    chief.put_quake("old", THREE_HOURS_AGO, place=FAR)
    chief.put_quake("small", AN_HOUR_AGO, place=FAR)
    assert ann.report("far", THREE_HOURS_AGO + 3) == 201
    wait_for(lambda: fan.notices("opened", "old"))
    quiet_until = time.monotonic() + 30
    timed("post the crowd's reports", lambda: post_crowd(pool, range(RESIDENTS), lambda _: flood(AN_HOUR_AGO)))
    time.sleep(max(0, quiet_until - time.monotonic()))

    has_begun, is_over = Event(), Event()
    revisions = pool.submit(keep_revising, has_begun, is_over)
    try:
        assert has_begun.wait(60)
        check_news()
    finally:
        is_over.set()
        revisions.result()
