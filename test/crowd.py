#!/usr/bin/env python3
"""Has a crowd's reports fill one unconfirmed thread, and then lists their earthquake.

Two residents post all of theirs first, which opens nothing. RESIDENTS sets how many post.
"""
import os
from concurrent.futures import ThreadPoolExecutor

from service import MAX_REPORTS, README_FORMULAS, Client, running, timed, wait_for

RESIDENTS = int(os.environ.get("RESIDENTS", 20))
T = 3000  # ten minutes ago


def post_reports(number):
    resident = Client(f"resident{number}", "/join")
    for i in range(MAX_REPORTS):
        assert resident.report("a", T + i / 100) == 201


def threads():
    items = fan.call("GET", "/towns/a/threads")["items"]
    return [(it["quake"]["id"] if "quake" in it else it["tremor"]["status"], it["residents"]) for it in items]


with running(), ThreadPoolExecutor(8) as pool:
    chief, fan = Client("chief"), Client("fan", "/join")
    chief.call("PUT", "/formulas", README_FORMULAS)
    chief.put_town("a", 0, 0)
    fan.call("PUT", "/follows/a")

    timed("two residents post", lambda: list(pool.map(post_reports, range(2))))
    assert Client("fan").notices("unconfirmed", None) == []
    timed("the others post", lambda: list(pool.map(post_reports, range(2, RESIDENTS))))

    # The first connections may have been closed by now, as idle.
    chief, fan = Client("chief"), Client("fan")
    seen = timed("read the list 1,000 times", lambda: [threads() for _ in range(1000)])
    assert seen[-1] == [("unconfirmed", RESIDENTS)]

    chief.put_quake("q", T)
    timed("confirm it", lambda: wait_for(lambda: threads() == [("q", RESIDENTS)], 60))
    assert len(fan.notices("confirmed", "q")) == len(fan.notices("opened", "q")) == 1
    assert all(it["picture"]["residents"] == RESIDENTS for it in fan.notices("corrected", "q"))

    # Residents only ever joined the thread, so a count that falls is one that's half done.
    counts = [it["picture"]["residents"] for it in fan.notices("unconfirmed", None)]
    assert counts[0] == 3 and counts == sorted(counts), counts
