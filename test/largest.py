#!/usr/bin/env python3
"""Runs the largest contest through the built server, and checks one query against every join order.

Then it invites the most teams to another, withdraws it, and replaces the organizer.

PROGRAM is the server, which is started in the current folder on PORT.
"""
import itertools
import json
import os
import random
import subprocess
import time
import urllib.error
import urllib.request
from concurrent.futures import ThreadPoolExecutor

MAX_TEAMS, MAX_QUERIES, MAX_ROWS = 1000, 50, 10**12
PASSWORD = "a long password"
TABLES = [letter * 32 for letter in "abcdefgh"]
QUERIES = [f"q{number:031}" for number in range(MAX_QUERIES)]
STEPS = ["+".join(step) for size in range(2, 9) for step in itertools.combinations(TABLES, size)]

server = None
slowest = {}


def restart(**changed_settings):
    global server
    if server:
        server.kill()
        server.wait()
    settings = {"ORGANIZER_NAME": "olga", "ORGANIZER_PASSWORD": PASSWORD, "DATA": "data"}
    environment = os.environ | settings | changed_settings
    server = subprocess.Popen([os.environ["PROGRAM"]], env=environment, stdout=subprocess.PIPE)
    assert server.stdout.readline(), "the server didn't start"


def call(method, path, token=None, body=None, status=200):
    headers = {"content-type": "application/json"}
    if token:
        headers["authorization"] = f"Bearer {token}"
    data = None if body is None else json.dumps(body).encode()
    url = f"http://127.0.0.1:{os.environ['PORT']}{path}"
    request = urllib.request.Request(url, data, headers, method=method)
    started = time.monotonic()
    try:
        reply = urllib.request.urlopen(request, timeout=120)
    except urllib.error.HTTPError as refusal:
        reply = refusal
    text = reply.read()
    route = f"{method} {'/'.join(part for part in path.split('/') if len(part) < 32)}"
    slowest[route] = max(slowest.get(route, 0), time.monotonic() - started)
    assert reply.status == status, (route, reply.status, text[:300])
    return json.loads(text) if text else None


def sign_in(path, name):
    return call("POST", path, body={"name": name, "password": PASSWORD})["token"]


def counts(seed):
    dice = random.Random(seed)
    return {query: {step: dice.randint(0, MAX_ROWS) for step in STEPS} for query in QUERIES}


def cost(rows, order):
    return sum(rows["+".join(sorted(order[:size]))] for size in range(2, 9))


def plan(rows):
    return list(min(itertools.permutations(TABLES), key=lambda order: cost(rows, order)))


def invite_and_withdraw(organizer, queries, last_team):
    body = {"title": "t" * 200, "invite_only": True, "queries": queries}
    contest = f"/contests/{call('POST', '/contests', organizer, body, 201)['id']}"
    entry = {"estimates": counts(1)}
    call("PUT", f"{contest}/entry", last_team, entry, 403)
    for number in range(MAX_TEAMS + 1):
        status = 204 if number < MAX_TEAMS else 409
        call("POST", f"{contest}/invitations", organizer, {"team": f"team{number}"}, status)
    call("PUT", f"{contest}/entry", last_team, entry)
    call("POST", f"{contest}/withdraw", organizer, status=204)
    restart()
    assert call("GET", f"{contest}/truth", last_team, status=409)["error"] == "withdrawn"
    assert call("GET", f"{contest}/entry", last_team)["estimates"] == counts(1)


def change_password_and_dismiss(organizer):
    longest = "a long password " * 256
    body = {"old_password": PASSWORD, "new_password": longest}
    token = call("POST", "/password", organizer, body)["token"]
    call("GET", "/contests", organizer, status=401)
    call("GET", "/contests", token)
    restart(DISMISS_ORGANIZER="olga")
    restart()
    call("GET", "/contests", token, status=401)
    call("POST", "/login", body={"name": "olga", "password": longest}, status=403)


def run():
    restart()
    organizer = sign_in("/login", "olga")
    truth = counts(0)  # Team 0 sends these too.
    joins = list(itertools.combinations(TABLES, 2))
    shape = {"description": "x" * 4000, "tables": TABLES, "joins": joins}
    queries = [shape | {"name": name, "true_counts": truth[name]} for name in QUERIES]
    created = call("POST", "/contests", organizer, {"title": "t" * 200, "queries": queries}, 201)
    contest = f"/contests/{created['id']}"
    assert sorted(call("GET", contest, organizer)["queries"][0]["steps"]) == sorted(STEPS)

    def enter(number, status=200):
        token = sign_in("/join", f"team{number}")
        call("PUT", f"{contest}/entry", token, {"estimates": counts(number)}, status)
        return token

    # Each restart shows that the entries are on the disk, and resets the limit on sign-ups.
    teams = []
    for first in range(0, MAX_TEAMS, 500):
        with ThreadPoolExecutor(3) as pool:
            teams += pool.map(enter, range(first, first + 500))
        restart()
    enter(MAX_TEAMS, 409)

    assert call("GET", f"{contest}/entry", teams[1])["estimates"] == counts(1)
    call("GET", f"{contest}/truth", teams[1], status=409)
    call("POST", f"{contest}/close", organizer, status=204)
    restart()

    ranking = call("GET", f"{contest}/ranking", teams[1])
    assert len(ranking["standings"]) == MAX_TEAMS
    assert ranking["standings"][0] == {"rank": 1, "team": "team0", "cost": ranking["best_cost"]}
    disclosed = call("GET", f"{contest}/truth", teams[1])["queries"]
    assert {query["name"]: query["true_counts"] for query in disclosed} == truth
    assert sum(query["best_cost"] for query in disclosed) == ranking["best_cost"]

    report = call("GET", f"{contest}/report", teams[1])
    assert sum(query["true_cost"] for query in report["queries"]) == report["cost"]
    query = next(query for query in report["queries"] if query["correction"])
    real, guessed, advice = truth[query["name"]], counts(1)[query["name"]], query["correction"]
    assert query["order"] == plan(guessed) and query["true_cost"] == cost(real, query["order"])
    assert query["best_cost"] == cost(real, plan(real))
    assert advice["order"] == plan(guessed | {advice["step"]: real[advice["step"]]})
    assert advice["saving"] == query["true_cost"] - cost(real, advice["order"])

    invite_and_withdraw(organizer, queries, teams[-1])
    change_password_and_dismiss(organizer)

    server.terminate()
    assert server.wait(30) == 0, "the server didn't stop cleanly"
    for route, seconds in slowest.items():
        print(f"{route}: at most {seconds * 1000:.0f} ms")


try:
    run()
finally:
    if server:
        server.kill()
