#!/usr/bin/env python3
"""Has a crowd's reports fill one unconfirmed thread, and then lists their earthquake.

Two residents post all of theirs first, which opens nothing. RESIDENTS sets how many post.
"""
import os
from concurrent.futures import ThreadPoolExecutor

from service import TEN_MINUTES_AGO, flood, join, post_crowd, running, set_up, timed, wait_for

RESIDENTS = int(os.environ.get("RESIDENTS", 20))
REPORTS = flood(TEN_MINUTES_AGO)


def threads():
    items = fan.call("GET", "/towns/a/threads")["items"]
    return [(it["quake"]["id"] if "quake" in it else it["tremor"]["status"], it["residents"]) for it in items]


with running(), ThreadPoolExecutor(8) as pool:
    chief, fan = set_up(), join("fan", following=["a"])
    timed("two residents post", lambda: post_crowd(pool, range(2), lambda _: REPORTS))
    assert fan.notices("unconfirmed", None) == []
    timed("the others post", lambda: post_crowd(pool, range(2, RESIDENTS), lambda _: REPORTS))

    seen = timed("read the list 1,000 times", lambda: [threads() for _ in range(1000)])
    assert seen[-1] == [("unconfirmed", RESIDENTS)]

    chief.put_quake("q", TEN_MINUTES_AGO)
    timed("confirm it", lambda: wait_for(lambda: threads() == [("q", RESIDENTS)], 60))
    assert len(fan.notices("confirmed", "q")) == len(fan.notices("opened", "q")) == 1
    assert all(it["picture"]["residents"] == RESIDENTS for it in fan.notices("corrected", "q"))

    # Residents only ever joined the thread, so a count that falls is one that's half done.
    counts = [it["picture"]["residents"] for it in fan.notices("unconfirmed", None)]
    assert counts[0] == 3 and counts == sorted(counts), counts
