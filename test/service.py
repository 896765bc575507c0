"""Starts and calls the built server, for the scripts here and in slow/. Times are Unix seconds."""
import http.client
import json
import os
import subprocess
import time
from contextlib import contextmanager
from datetime import datetime, timezone

MAX_REPORTS = 5000
PASSWORD = "a long password"
MAX_IDLE = 1  # seconds, which is well short of when the server closes an idle connection

# Both are from when the script began.
TEN_MINUTES_AGO = int(time.time()) - 600
AN_HOUR_AGO = int(time.time()) - 3600

README_FORMULAS = {
    "travel_seconds": "sqrt(distance^2 + depth^2) / 3.5",
    "expected_strength": "1.5 + 1.5 * magnitude - 3 * log10(sqrt(distance^2 + depth^2) + 10)",
    "mismatch": "abs(lag) / 120 + abs(felt - expected) / 4",
    "window_seconds": 600,
}


class Full(Exception):
    """A call got 507."""


class Client:
    def __init__(self, name, route="/login"):
        self.name, self.headers = name, {"content-type": "application/json"}
        self.connection = http.client.HTTPConnection("127.0.0.1", int(os.environ["PORT"]))
        self.used_at = time.monotonic()
        token = self.call("POST", route, {"name": name, "password": PASSWORD})["token"]
        self.headers["authorization"] = "Bearer " + token

    def send(self, method, path, body=None):
        if time.monotonic() - self.used_at > MAX_IDLE:
            self.connection.close()  # The request opens a new one.
        self.connection.request(method, path, body and json.dumps(body).encode(), self.headers)
        reply = self.connection.getresponse()
        text = reply.read()
        self.used_at = time.monotonic()
        return reply.status, json.loads(text) if text else None

    def call(self, method, path, body=None, status=None):
        got, reply = self.send(method, path, body)
        if got == 507 and status != 507:
            raise Full(path, reply)
        assert got == status if status else got < 300, (path, got, reply)
        return reply

    def put_quake(self, name, began_at, magnitude=4, place=(0, 0), status=None):
        quake = {"began_at": timestamp(began_at), "latitude": place[0], "longitude": place[1]}
        self.call("PUT", "/quakes/" + name, dict(quake, depth_km=9, magnitude=magnitude), status)

    def report(self, town, felt_at, strength=4):
        """Returns the status."""
        return self.send("POST", "/reports", {"town": town, "strength": strength, "felt_at": timestamp(felt_at)})[0]

    def report_until_full(self, reports):
        """Posts each (town, time) until one gets 507, and returns how many were saved."""
        for saved, report in enumerate(reports):
            status = self.report(*report)
            if status == 507:
                return saved
            assert status == 201, status
        return len(reports)

    def report_all(self, reports):
        assert self.report_until_full(reports) == len(reports), "the memory is full"

    def notices(self, kind, quake):
        found, page = [], {"has_more": True}
        while page["has_more"]:
            page = self.call("GET", f"/notices?limit=200&after={found[-1]['number'] if found else 0}")
            found += page["items"]
        return [it for it in found if (it["kind"], it.get("quake")) == (kind, quake)]


def timestamp(seconds):
    return datetime.fromtimestamp(seconds, timezone.utc).isoformat()


def set_up(towns={"a": (0, 0)}, formulas=README_FORMULAS):
    """Supplies the formulas and each town's place, and returns the admin."""
    chief = Client("chief")
    chief.call("PUT", "/formulas", formulas)
    for town, (latitude, longitude) in towns.items():
        chief.call("PUT", "/towns/" + town, {"name": "Town", "latitude": latitude, "longitude": longitude})
    return chief


def join(name, following=()):
    resident = Client(name, "/join")
    for town in following:
        resident.call("PUT", "/follows/" + town)
    return resident


def flood(first, towns=("a",), count=MAX_REPORTS):
    """One resident's reports, a hundredth of a second apart, and from each town in turn."""
    return [(towns[i % len(towns)], first + i / 100) for i in range(count)]


def post_crowd(pool, numbers, reports_of):
    """Has a resident join for each number, and post their reports."""
    list(pool.map(join_and_report, numbers, map(reports_of, numbers)))


def join_and_report(number, reports):
    join(f"resident{number}").report_all(reports)


@contextmanager
def running(**settings):
    """Kills the server at the end of the block. Its data stays."""
    settings = dict(os.environ, ADMIN_NAME="chief", ADMIN_PASSWORD=PASSWORD, REPORTS_PER_HOUR="10000") | settings
    with open("server.log", "a") as log:
        server = subprocess.Popen([os.environ["PROGRAM"]], env=settings, stdout=subprocess.PIPE, stderr=log)
    try:
        assert server.stdout.readline(), "the server didn't start"
        yield
    finally:
        server.kill()
        server.wait()


def timed(what, action):
    began = time.monotonic()
    result = action()
    print(f"{time.monotonic() - began:6.2f} s  {what}", flush=True)
    return result


def wait_for(condition, seconds=120):
    deadline = time.monotonic() + seconds
    while not condition():
        assert time.monotonic() < deadline, "it never happened"
        time.sleep(0.05)
