#!/usr/bin/env python3
"""Has two residents follow as many towns as they may, one with early word off, and shakes them all."""
from concurrent.futures import ThreadPoolExecutor

from service import TEN_MINUTES_AGO, Client, join, post_crowd, running, set_up, timed, wait_for

TOWNS = [f"town{i:04}" for i in range(1000)]
EVERYWHERE = [(town, TEN_MINUTES_AGO) for town in TOWNS]


def choose(resident, towns, is_on, status=204):
    for town in towns:
        resident.call("PUT", "/follows/" + town, {"early_word": is_on}, status)


def has_all_news():
    """Where a report counts, the earthquake's thread may open before the confirmation comes."""
    return len(gus.notices("opened", "q")) == len(fan.notices("confirmed", "q")) == len(TOWNS)


with running(), ThreadPoolExecutor(3) as pool:
    set_up({town: (0, 0) for town in TOWNS})
    fan, gus = join("fan"), join("gus")
    choose(fan, TOWNS, True)
    choose(gus, TOWNS, False)
    timed("open a thread in each town", lambda: post_crowd(pool, range(3), lambda _: EVERYWHERE))

with running():
    chief, fan, gus = Client("chief"), Client("fan"), Client("gus")
    assert gus.call("GET", "/follows") == {"towns": TOWNS, "early_word_off": TOWNS}
    assert gus.call("GET", f"/towns/{TOWNS[0]}/threads")["items"] == []

    # At the limit of follows, it can be turned off, but not on.
    choose(gus, TOWNS[:1], True, status=409)
    timed("turn it off everywhere", lambda: choose(fan, TOWNS, False))

    chief.put_quake("q", TEN_MINUTES_AGO)
    timed("confirm them", lambda: wait_for(has_all_news))
    assert gus.notices("unconfirmed", None) == gus.notices("confirmed", "q") == []
    assert len(fan.notices("unconfirmed", None)) == len(fan.notices("confirmed", "q")) == len(TOWNS)
    timed("read 10 pages of notices", lambda: [gus.call("GET", "/notices?limit=200") for _ in range(10)])
