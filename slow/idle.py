#!/usr/bin/env python3
"""Has a stranger send requests that leave nothing changed, and then has someone else report.

Each request has a new idempotency key. REQUESTS sets how many there are of each kind.
"""
import os
from concurrent.futures import ThreadPoolExecutor
from uuid import uuid4

from service import Client, join, running, set_up, timed

REQUESTS = int(os.environ.get("REQUESTS", 60_000))
CONNECTIONS = 16
REPORT = {"town": "a", "strength": 4}


def with_new_key(client):
    client.headers["idempotency-key"] = str(uuid4())
    return client


def follow(mal):
    with_new_key(mal).call("PUT", "/follows/a", status=204)


def unfollow(mal):
    with_new_key(mal).call("DELETE", "/follows/a", status=204)


def report_and_remove(mal):
    status, reply = with_new_key(mal).send("POST", "/reports", REPORT)
    assert status in (201, 429), (status, reply)
    if status == 201:
        with_new_key(mal).call("DELETE", "/reports/" + reply["id"], status=204)


def repeat(steps):
    mal = Client("mal")
    for i in range(REQUESTS // CONNECTIONS):
        steps[i % len(steps)](mal)


with running(STET_MEMORY="64M", REPORTS_PER_HOUR="1000000"), ThreadPoolExecutor(CONNECTIONS) as pool:
    set_up()
    join("mal")

    for number, steps in enumerate([[follow], [unfollow], [follow, unfollow], [report_and_remove]]):
        timed(", ".join(it.__name__ for it in steps), lambda: list(pool.map(repeat, [steps] * CONNECTIONS)))
        ann = join(f"ann{number}")
        ann.headers["idempotency-key"] = "r1"
        first = ann.call("POST", "/reports", REPORT, status=201)
        assert ann.call("POST", "/reports", REPORT, status=201) == first
        assert len(ann.call("GET", "/reports")["items"]) == 1
