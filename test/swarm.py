#!/usr/bin/env python3
"""Runs a busy swarm through the built server, and kills it in the middle of a sweep.

RESIDENTS sets how many people each post the most reports that they may.
"""
import os
from concurrent.futures import ThreadPoolExecutor

from service import AN_HOUR_AGO, MAX_REPORTS, Client, flood, join, running, set_up, timed, wait_for

RESIDENTS = int(os.environ.get("RESIDENTS", 6))
TOWNS = {f"t{i}": (i / 1000, 0) for i in range(200)}
FORMULAS = {
    "travel_seconds": "distance / 3.5",
    "expected_strength": "magnitude - distance / 100",
    "mismatch": "abs(lag) / 120 + abs(felt - expected) / 4".ljust(100) + " + 0" * 100,
    "window_seconds": 600,
}


def post_past_the_limit(number):
    """Only the first fits perfectly, so the resident counts in town t0."""
    resident = join(f"resident{number}", following=["t0"])
    first, *others, one_too_many = flood(AN_HOUR_AGO, list(TOWNS), MAX_REPORTS + 1)
    assert resident.report(*first, strength=5) == 201
    resident.report_all(others)
    assert resident.report(*one_too_many) == 409


def has_settled(resident, quake, residents):
    threads = resident.call("GET", "/towns/t0/threads")["items"]
    thread = next((it for it in threads if "quake" in it and it["quake"]["id"] == quake), None)
    return thread and not thread["is_updating"] and thread["residents"] == residents


def cluster_sizes(chief):
    return [cluster["reports"] for cluster in chief.call("GET", "/clusters")["items"]]


with running():
    chief = set_up(TOWNS, FORMULAS)

    # None of these fits, but each report has to be tried against them all.
    for i in range(20):
        chief.put_quake(f"earlier{i}", AN_HOUR_AGO - 200 - 10 * i, 5)

    total = RESIDENTS * MAX_REPORTS
    with ThreadPoolExecutor(8) as pool:
        timed(f"post {total} reports", lambda: list(pool.map(post_past_the_limit, range(RESIDENTS))))
    assert timed("find their cluster", lambda: cluster_sizes(chief)) == [total]

    timed("list the earthquake", lambda: chief.put_quake("main", AN_HOUR_AGO, 5))

with running():
    chief, ann, bo = Client("chief"), Client("resident0"), Client("resident1")
    timed("finish the sweep", lambda: wait_for(lambda: has_settled(ann, "main", RESIDENTS)))
    assert cluster_sizes(chief) == []

    # Each of these has every report matched again, though none fits.
    timed("list 100 aftershocks", lambda: [chief.put_quake(f"later{i}", AN_HOUR_AGO + 300 + i, 5) for i in range(100)])
    timed("finish their sweeps", lambda: wait_for(lambda: has_settled(ann, "main", RESIDENTS)))

    bo.call("DELETE", "/me")
    timed("forget a resident", lambda: wait_for(lambda: has_settled(ann, "main", RESIDENTS - 1)))

    timed("withdraw it", lambda: chief.call("POST", "/quakes/main/withdraw"))
    assert ann.call("GET", "/notices")["items"][-1]["kind"] == "withdrawn"
    assert all(it["quake"] is None for it in ann.call("GET", "/reports?limit=200")["items"])
    timed("see the cluster again", lambda: wait_for(lambda: cluster_sizes(chief) == [total - MAX_REPORTS]))
