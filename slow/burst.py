#!/usr/bin/env python3
"""Has a crowd post one burst of unexplained reports, and then staff review the clusters.

RESIDENTS each post 2,500, from TOWNS neighboring towns.
"""
import os
import time
from concurrent.futures import ProcessPoolExecutor

from service import AN_HOUR_AGO, TEN_MINUTES_AGO, flood, join, post_crowd, running, set_up, timed

RESIDENTS = int(os.environ.get("RESIDENTS", 240))
TOWNS = ["a"] + [f"town{i}" for i in range(1, int(os.environ.get("TOWNS", 1)))]
EACH = 2500


def reports_of(number):
    """Each resident starts from the next town."""
    first = number % len(TOWNS)
    return flood(TEN_MINUTES_AGO, TOWNS[first:] + TOWNS[:first], EACH)


def review(method, path, body=None, status=200):
    began = time.monotonic()
    reply = timed(f"{method} {path}", lambda: chief.call(method, path, body, status))
    assert time.monotonic() - began < 10
    return reply


def dismiss(cluster):
    review("PUT", f"/clusters/{cluster['id']}/dismissal", {"reason": "thunder"}, 204)


def sizes(page):
    return [(it["reports"], it["residents"]) for it in page["items"]]


with running(STET_MEMORY="4G", REPORTS_PER_HOUR="5000"):
    chief = set_up({town: (i // 50 / 20, i % 50 / 20) for i, town in enumerate(TOWNS)})
    fan = join("fan", following=["a"])
    for name in ["ann", "bob", "cy"]:
        assert join(name).report("a", AN_HOUR_AGO) == 201
    with ProcessPoolExecutor(16) as pool:
        timed("post the burst", lambda: post_crowd(pool, range(RESIDENTS), reports_of))

    first = review("GET", "/clusters?limit=1")
    rest = review("GET", "/clusters?cursor=" + first["next"])
    assert sizes(first) == [(RESIDENTS * EACH, RESIDENTS)] and sizes(rest) == [(3, 3)] and rest["next"] is None

    dismiss(rest["items"][0])
    assert sizes(review("GET", "/clusters/dismissed")) == [(3, 3)]
    dismiss(first["items"][0])
    assert [it["tremor"]["status"] for it in fan.call("GET", "/towns/a/threads")["items"]][0] == "retracted"
    assert review("GET", "/clusters") == {"items": [], "next": None}
