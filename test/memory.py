#!/usr/bin/env python3
"""Has strangers fill a small server's memory with entries, and checks what's left for invited teams."""
import json
from concurrent.futures import ThreadPoolExecutor

from service import call, send, serving, sign_in, sign_up_teams


def publish(organizer, size, invite_only=False):
    """Returns the path of a contest that has `size` queries of two tables."""
    shape = {"tables": ["a", "b"], "joins": [["a", "b"]], "true_counts": {"a+b": 5}}
    queries = [shape | {"name": f"q{number}"} for number in range(size)]
    body = {"title": "Pairs", "invite_only": invite_only, "queries": queries}
    return f"/contests/{call('POST', '/contests', organizer, body, 201)['id']}"


def entry(size, rows=1):
    return {"estimates": {f"q{number}": {"a+b": rows} for number in range(size)}}


def is_accepted(team, contest, size):
    reply = send("PUT", f"{contest}/entry", team, entry(size))
    assert reply.status == 200 or (reply.status, json.loads(reply.body)["error"]) == (507, "memory"), reply
    return reply.status == 200


def strangers_leave_room_for_everything_else():
    olga, ann, bob = sign_in("/login", "olga"), sign_in("/join", "ann"), sign_in("/join", "bob")
    invited, *open_to_all = [publish(olga, 50, invite_only=number == 0) for number in range(5)]
    second, fifth = open_to_all[0], open_to_all[-1]
    call("POST", f"{invited}/invitations", olga, {"team": "ann"}, 204)
    call("PUT", f"{second}/entry", bob, entry(50))

    teams = sign_up_teams(400)
    tries = [(team, contest) for team in teams for contest in open_to_all]
    with ThreadPoolExecutor(8) as pool:
        accepted = dict(zip(tries, pool.map(lambda it: is_accepted(*it, 50), tries)))
    assert set(accepted.values()) == {True, False}
    for (team, contest), was_accepted in accepted.items():
        call("GET", f"{contest}/entry", team, status=200 if was_accepted else 404)

    call("PUT", f"{invited}/entry", ann, entry(50))
    call("PUT", f"{second}/entry", bob, entry(50, rows=2))
    dee = sign_in("/join", "dee")
    call("POST", f"{invited}/invitations", olga, {"team": "dee"}, 204)
    call("PUT", f"{invited}/entry", dee, entry(50))

    # Any other refusal comes first.
    assert not is_accepted(dee, fifth, 50)
    call("PUT", f"{fifth}/entry", dee, entry(49), 400)
    call("PUT", f"{fifth}/entry", olga, entry(50), 403)
    call("PUT", f"{invited}/entry", bob, entry(50), 403)
    call("POST", f"{fifth}/withdraw", olga, status=204)
    assert call("PUT", f"{fifth}/entry", dee, entry(50), 409)["error"] == "withdrawn"
    call("POST", f"{second}/close", olga, status=204)
    assert call("PUT", f"{second}/entry", dee, entry(50), 409)["error"] == "closed"

    ranked = [standing["team"] for standing in call("GET", f"{second}/ranking", dee)["standings"]]
    entered = [f"team{number}" for number, team in enumerate(teams) if accepted[team, second]]
    assert ranked == sorted(["bob"] + entered)


with serving(STET_MEMORY="200M"):
    strangers_leave_room_for_everything_else()
