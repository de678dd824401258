"""Starts the built server and calls it, for the scripts.

PROGRAM is the server, which is started in the current folder on PORT.
"""
import collections
import contextlib
import http.client
import json
import os
import re
import subprocess
import tempfile
import threading
import time
from concurrent.futures import ThreadPoolExecutor

PASSWORD = "a long password"

Reply = collections.namedtuple("Reply", "status headers body seconds")

server = None
settings = {}
slowest = {}


def restart(**changed_settings):
    global server
    if server:
        server.kill()
        server.wait()
    environment = os.environ | settings | changed_settings
    server = subprocess.Popen([os.environ["PROGRAM"]], env=environment, stdout=subprocess.PIPE)
    assert server.stdout.readline(), "the server didn't start"


@contextlib.contextmanager
def serving(**more_settings):
    """Runs a server that has no data yet, and expects it to stop cleanly."""
    global settings
    with tempfile.TemporaryDirectory(dir=".") as folder:
        settings = {"ORGANIZER_NAME": "olga", "ORGANIZER_PASSWORD": PASSWORD, "DATA": f"{folder}/data"}
        settings |= more_settings
        try:
            restart()
            yield
            server.terminate()
            assert server.wait(30) == 0, "the server didn't stop cleanly"
        finally:
            if server:
                server.kill()
                server.wait()


def send(method, path, token=None, body=None, headers={}, wait_for_others=lambda: None):
    """`body` is sent as JSON, unless it's bytes already."""
    headers = {"content-type": "application/json"} | headers
    if token:
        headers["authorization"] = f"Bearer {token}"
    data = body if body is None or isinstance(body, bytes) else json.dumps(body).encode()
    connection = http.client.HTTPConnection("127.0.0.1", int(os.environ["PORT"]), timeout=120)
    with contextlib.closing(connection):
        connection.connect()
        wait_for_others()
        started = time.monotonic()
        connection.request(method, path, data, headers)
        wait_for_others()
        reply = connection.getresponse()
        return Reply(reply.status, reply.headers, reply.read(), time.monotonic() - started)


def route_of(method, path):
    """Leaves out the contest's id and the query's name, so that `slowest` has one time for each route."""
    path = re.sub("^/contests/[^/]+", "/contests/:id", path)
    return f"{method} {re.sub('/queries/[^/]+', '/queries/:name', path)}"


def call(method, path, token=None, body=None, status=200):
    """Expects that status, and returns the reply's JSON."""
    reply = send(method, path, token, body)
    route = route_of(method, path)
    slowest[route] = max(slowest.get(route, 0), reply.seconds)
    assert reply.status == status, (route, reply.status, reply.body[:300])
    return json.loads(reply.body) if reply.body else None


def sign_in(path, name):
    return call("POST", path, body={"name": name, "password": PASSWORD})["token"]


def sign_up_teams(count):
    """One address may sign up 600 teams an hour, and a restart resets that limit."""
    teams = []
    for first in range(0, count, 500):
        if first:
            restart()
        with ThreadPoolExecutor(3) as pool:
            names = [f"team{number}" for number in range(first, min(first + 500, count))]
            teams += pool.map(lambda name: sign_in("/join", name), names)
    return teams


def all_at_once(ask, askers):
    """`ask` passes its second argument to `send`, so that no reply is read until all have asked."""
    everyone = threading.Barrier(len(askers), timeout=120)
    with ThreadPoolExecutor(len(askers)) as pool:
        return list(pool.map(lambda asker: ask(asker, wait_for_others=everyone.wait), askers))
