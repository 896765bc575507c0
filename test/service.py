"""Starts and calls the built server, for the scripts here and in slow/."""
import http.client
import json
import os
import subprocess
import time
from contextlib import contextmanager
from datetime import datetime, timedelta, timezone

MAX_REPORTS = 5000
PASSWORD = "a long password"
BEGAN = datetime.now(timezone.utc) - timedelta(hours=1)
README_FORMULAS = {
    "travel_seconds": "sqrt(distance^2 + depth^2) / 3.5",
    "expected_strength": "1.5 + 1.5 * magnitude - 3 * log10(sqrt(distance^2 + depth^2) + 10)",
    "mismatch": "abs(lag) / 120 + abs(felt - expected) / 4",
    "window_seconds": 600,
}


class Full(Exception):
    """A call got 507."""


class Client:
    def __init__(self, name=None, route="/login"):
        self.name, self.headers = name, {"content-type": "application/json"}
        self.connection = http.client.HTTPConnection("127.0.0.1", int(os.environ["PORT"]))
        token = self.call("POST", route, {"name": name, "password": PASSWORD})["token"]
        self.headers["authorization"] = "Bearer " + token

    def send(self, method, path, body=None):
        self.connection.request(method, path, body and json.dumps(body).encode(), self.headers)
        reply = self.connection.getresponse()
        text = reply.read()
        return reply.status, json.loads(text) if text else None

    def call(self, method, path, body=None, status=None):
        got, reply = self.send(method, path, body)
        if got == 507 and status != 507:
            raise Full(path, reply)
        assert got == status if status else got < 300, (path, got, reply)
        return reply

    def put_town(self, town, latitude, longitude):
        self.call("PUT", "/towns/" + town, {"name": "Town", "latitude": latitude, "longitude": longitude})

    def put_quake(self, name, seconds=0, magnitude=4, place=(0, 0), status=None):
        quake = {"began_at": moment(seconds), "latitude": place[0], "longitude": place[1]}
        self.call("PUT", "/quakes/" + name, dict(quake, depth_km=9, magnitude=magnitude), status)

    def report(self, town, seconds):
        return self.send("POST", "/reports", {"town": town, "strength": 4, "felt_at": moment(seconds)})[0]

    def notices(self, kind, quake):
        found, page = [], {"has_more": True}
        while page["has_more"]:
            page = self.call("GET", f"/notices?limit=200&after={found[-1]['number'] if found else 0}")
            found += page["items"]
        return [it for it in found if (it["kind"], it.get("quake")) == (kind, quake)]


def moment(seconds):
    return (BEGAN + timedelta(seconds=seconds)).isoformat()


@contextmanager
def running(**settings):
    """Kills the server at the end of the block. Its data stays."""
    settings = dict(os.environ, ADMIN_NAME="chief", ADMIN_PASSWORD=PASSWORD, REPORTS_PER_HOUR="10000") | settings
    with open("server.log", "a") as log:
        server = subprocess.Popen([os.environ["PROGRAM"]], env=settings, stdout=subprocess.PIPE, stderr=log)
    try:
        assert server.stdout.readline(), "the server didn't start"
        yield
    finally:
        server.kill()
        server.wait()


def timed(what, action):
    began = time.monotonic()
    result = action()
    print(f"{time.monotonic() - began:6.2f} s  {what}", flush=True)
    return result


def wait_for(condition, seconds=120):
    deadline = time.monotonic() + seconds
    while not condition():
        assert time.monotonic() < deadline, "it never happened"
        time.sleep(0.05)
