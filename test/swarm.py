#!/usr/bin/env python3
"""Runs a busy swarm through the built server, and kills it in the middle of a sweep.

RESIDENTS sets how many people each post the most reports that they may.
"""
import http.client
import json
import os
import subprocess
import time
from concurrent.futures import ThreadPoolExecutor
from datetime import datetime, timedelta, timezone

RESIDENTS = int(os.environ.get("RESIDENTS", 6))
MAX_REPORTS = 5000
TOWNS = 200
PASSWORD = "a long password"
BEGAN = datetime.now(timezone.utc) - timedelta(hours=1)
FORMULAS = {
    "travel_seconds": "distance / 3.5",
    "expected_strength": "magnitude - distance / 100",
    "mismatch": "abs(lag) / 120 + abs(felt - expected) / 4".ljust(100) + " + 0" * 100,
    "window_seconds": 600,
}


class Client:
    def __init__(self, name=None, route="/login"):
        self.headers = {"content-type": "application/json"}
        self.connection = http.client.HTTPConnection("127.0.0.1", int(os.environ["PORT"]))
        token = self.call("POST", route, {"name": name, "password": PASSWORD})["token"]
        self.headers["authorization"] = "Bearer " + token

    def call(self, method, path, body=None, refused=None):
        self.connection.request(method, path, body and json.dumps(body).encode(), self.headers)
        reply = self.connection.getresponse()
        text = reply.read()
        assert reply.status == refused if refused else reply.status < 300, (path, reply.status, text)
        return json.loads(text) if text else None


def start():
    settings = dict(os.environ, ADMIN_NAME="chief", ADMIN_PASSWORD=PASSWORD)
    with open("server.log", "a") as log:
        server = subprocess.Popen([os.environ["PROGRAM"]], env=settings, stdout=subprocess.PIPE, stderr=log)
    assert server.stdout.readline(), "the server didn't start"
    return server


def timed(what, action):
    began = time.monotonic()
    result = action()
    print(f"{time.monotonic() - began:6.2f} s  {what}", flush=True)
    return result


def wait_for(condition):
    deadline = time.monotonic() + 120
    while not condition():
        assert time.monotonic() < deadline, "it never happened"
        time.sleep(0.05)


def put_quake(chief, name, seconds):
    began_at = (BEGAN + timedelta(seconds=seconds)).isoformat()
    quake = {"began_at": began_at, "latitude": 0, "longitude": 0, "depth_km": 10, "magnitude": 5}
    chief.call("PUT", "/quakes/" + name, quake)


def post_reports(number):
    """Only the first fits perfectly, so the resident counts in town t0."""
    resident = Client(f"resident{number}", "/join")
    resident.call("PUT", "/follows/t0")
    for i in range(MAX_REPORTS + 1):
        felt_at = (BEGAN + timedelta(seconds=i / 100)).isoformat()
        report = {"town": f"t{i % TOWNS}", "strength": 4 if i else 5, "felt_at": felt_at}
        resident.call("POST", "/reports", report, refused=409 if i == MAX_REPORTS else None)


def has_settled(resident, quake, residents):
    threads = resident.call("GET", "/towns/t0/threads")["items"]
    thread = next((it for it in threads if it["quake"]["id"] == quake), None)
    return thread and not thread["is_updating"] and thread["residents"] == residents


def cluster_sizes(chief):
    return [cluster["reports"] for cluster in chief.call("GET", "/clusters")["items"]]


server = start()
try:
    chief = Client("chief")
    chief.call("PUT", "/formulas", FORMULAS)
    for i in range(TOWNS):
        chief.call("PUT", f"/towns/t{i}", {"name": "Town", "latitude": i / 1000, "longitude": 0})

    # None of these fits, but each report has to be tried against them all.
    for i in range(20):
        put_quake(chief, f"earlier{i}", -200 - 10 * i)

    total = RESIDENTS * MAX_REPORTS
    with ThreadPoolExecutor(8) as pool:
        timed(f"post {total} reports", lambda: list(pool.map(post_reports, range(RESIDENTS))))
    assert timed("find their cluster", lambda: cluster_sizes(chief)) == [total]

    timed("list the earthquake", lambda: put_quake(chief, "main", 0))
    server.kill()
    server.wait()
    server = timed("start again after a kill", start)
    chief, ann, bo = Client("chief"), Client("resident0"), Client("resident1")
    timed("finish the sweep", lambda: wait_for(lambda: has_settled(ann, "main", RESIDENTS)))
    assert cluster_sizes(chief) == []

    # Each of these has every report matched again, though none fits.
    timed("list 100 aftershocks", lambda: [put_quake(chief, f"later{i}", 300 + i) for i in range(100)])
    timed("finish their sweeps", lambda: wait_for(lambda: has_settled(ann, "main", RESIDENTS)))

    bo.call("DELETE", "/me")
    timed("forget a resident", lambda: wait_for(lambda: has_settled(ann, "main", RESIDENTS - 1)))

    timed("withdraw it", lambda: chief.call("POST", "/quakes/main/withdraw"))
    assert ann.call("GET", "/notices")["items"][-1]["kind"] == "withdrawn"
    assert all(it["quake"] is None for it in ann.call("GET", "/reports?limit=200")["items"])
    timed("see the cluster again", lambda: wait_for(lambda: cluster_sizes(chief) == [total - MAX_REPORTS]))
finally:
    server.kill()
    server.wait()
