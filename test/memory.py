#!/usr/bin/env python3
"""Has strangers fill a small server's memory with entries, and checks what's left for invited teams."""
import json
import random
import time
import uuid
from concurrent.futures import ThreadPoolExecutor
from functools import partial

from helpers.contests import publish
from helpers.service import all_at_once, call, send, serving, sign_in, sign_up_teams

QUERY_BYTES = 2048  # what an entry keeps for each query


def pair_counts(size, rows):
    return {f"q{number}": {"a+b": rows} for number in range(size)}


def publish_pairs(organizer, size, invite_only=False):
    """Returns the path of a contest that has `size` queries of two tables."""
    return publish(organizer, pair_counts(size, 5), ["a", "b"], invite_only=invite_only)


def entry(size, rows=1):
    return {"estimates": pair_counts(size, rows)}


def try_to_seal(team, contest, size, retries=0, **options):
    """Sends an entry under a new key. Returns whether it was accepted, or else refused for memory."""
    key = {"idempotency-key": uuid.uuid4().hex}
    reply = send("PUT", f"{contest}/entry", team, entry(size), key, **options)
    if reply.status == 503 and retries > 0:
        time.sleep(int(reply.headers["retry-after"]))
        return try_to_seal(team, contest, size, retries - 1)
    assert reply.status == 200 or (reply.status, json.loads(reply.body)["error"]) == (507, "memory"), reply
    return reply.status == 200


def strangers_leave_room_for_everything_else():
    olga, ann, bob = sign_in("/login", "olga"), sign_in("/join", "ann"), sign_in("/join", "bob")
    invited, *open_to_all = [publish_pairs(olga, 50, invite_only=number == 0) for number in range(5)]
    second, fifth = open_to_all[0], open_to_all[-1]
    call("POST", f"{invited}/invitations", olga, {"team": "ann"}, 204)
    call("PUT", f"{second}/entry", bob, entry(50))

    teams = sign_up_teams(400)
    tries = [(team, contest) for team in teams for contest in open_to_all]
    with ThreadPoolExecutor(8) as pool:
        accepted = dict(zip(tries, pool.map(lambda it: try_to_seal(*it, 50), tries)))
    assert set(accepted.values()) == {True, False}
    for (team, contest), is_in in accepted.items():
        call("GET", f"{contest}/entry", team, status=200 if is_in else 404)

    call("PUT", f"{invited}/entry", ann, entry(50))
    late, key = entry(50, rows=2), {"idempotency-key": "late"}
    for body, headers in [(late, key), (entry(50, rows=3), {}), (late, key)]:
        assert send("PUT", f"{second}/entry", bob, body, headers).status == 200
    assert call("GET", f"{second}/entry", bob)["estimates"] == entry(50, rows=3)["estimates"]

    dee = sign_in("/join", "dee")
    call("POST", f"{invited}/invitations", olga, {"team": "dee"}, 204)
    call("PUT", f"{invited}/entry", dee, entry(50))

    # Any other refusal comes first.
    assert not try_to_seal(dee, fifth, 50)
    call("PUT", f"{fifth}/entry", dee, entry(49), 400)
    call("PUT", f"{fifth}/entry", olga, entry(50), 403)
    call("PUT", f"{invited}/entry", bob, entry(50), 403)
    call("POST", f"{fifth}/withdraw", olga, status=204)
    assert call("PUT", f"{fifth}/entry", dee, entry(50), 409)["error"] == "withdrawn"
    call("POST", f"{second}/close", olga, status=204)
    assert call("PUT", f"{second}/entry", dee, entry(50), 409)["error"] == "closed"

    ranked = [standing["team"] for standing in call("GET", f"{second}/ranking", dee)["standings"]]
    entered = [f"team{number}" for number, team in enumerate(teams) if accepted[team, second]]
    assert ranked == sorted(["bob"] + entered)


def late_repeats_count_once_the_allowance_is_used():
    olga, ann = sign_in("/login", "olga"), sign_in("/join", "ann")
    poor = {"shop": {"c+o": 800, "o+i": 900, "c+o+i": 100}}
    perfect = {"shop": {"c+o": 5000, "o+i": 700, "c+o+i": 90}}
    publish_shop = partial(publish, olga, perfect, ["c", "o", "i"], [["c", "o"], ["o", "i"]])
    open_to_all, invited = publish_shop(), publish_shop(invite_only=True)
    call("PUT", f"{open_to_all}/entry", ann, {"estimates": perfect})
    call("POST", f"{invited}/invitations", olga, {"team": "ann"}, 204)

    others = [publish_pairs(olga, 50) for _ in range(4)]
    *strangers, last = sign_up_teams(400)
    with ThreadPoolExecutor(8) as pool:
        list(pool.map(lambda team: [try_to_seal(team, contest, 50) for contest in others], strangers))
    assert not any(try_to_seal(last, contest, 50) for contest in others)

    def estimates_after_late_repeat(contest):
        key = {"idempotency-key": uuid.uuid4().hex}
        for estimates, headers in [(poor, key), (perfect, {}), (poor, key)]:
            assert send("PUT", f"{contest}/entry", ann, {"estimates": estimates}, headers).status == 200
        return call("GET", f"{contest}/entry", ann)["estimates"]

    assert estimates_after_late_repeat(open_to_all) == perfect
    for _ in range(10):
        call("PUT", f"{open_to_all}/entry", ann, {"estimates": perfect})
    assert estimates_after_late_repeat(open_to_all) == poor
    assert estimates_after_late_repeat(invited) == perfect


def fill(contest, size, teams):
    """Returns the teams that got in before memory ran out."""
    entered = []
    for team in teams:
        if not try_to_seal(team, contest, size):
            return entered
        entered.append(team)
    raise AssertionError("memory never ran out")


def invited_teams_keep_their_share(limit, dice):
    """Any write may be refused at 75% of the limit, so the quarter above half is the invited teams'."""
    olga, teams = sign_in("/login", "olga"), sign_up_teams(300)
    invited = publish_pairs(olga, 50, invite_only=True)
    for number in range(len(teams)):
        call("POST", f"{invited}/invitations", olga, {"team": f"team{number}"}, 204)

    # All of the teams come at once to one contest after another, until none of them gets in. A server
    # this small has a short queue, so it may tell some of them to come back.
    taken, entries = 0, []
    while True:
        size = dice.choice([1, 7, 23, 50, 50, 50]) if entries else 1
        contest = publish_pairs(olga, size)
        accepted = all_at_once(partial(try_to_seal, contest=contest, size=size, retries=5), teams)
        entries += [(team, contest, size) for team, is_in in zip(teams, accepted) if is_in]
        taken += sum(accepted) * size * QUERY_BYTES
        if not any(accepted):
            break

    # A team that's in may go on replacing its entry, each time under a new key.
    with ThreadPoolExecutor(8) as pool:
        assert all(pool.map(lambda it: try_to_seal(*it), dice.choices(entries, k=30_000)))

    left = len(fill(invited, 50, teams)) * 50 * QUERY_BYTES
    print(f"of {limit >> 20} MB, strangers took {taken / limit:.0%}, and invited teams {left / limit:.0%}")

    # These sums leave out the accounts, and the store's own third more on top of each entry.
    assert 0.25 * limit <= taken <= 0.5 * limit and left >= 0.18 * limit


with serving(STET_MEMORY="200M"):
    strangers_leave_room_for_everything_else()

with serving(STET_MEMORY="200M"):
    late_repeats_count_once_the_allowance_is_used()

with serving(STET_MEMORY="100M"):
    invited_teams_keep_their_share(100 << 20, random.Random(0))
