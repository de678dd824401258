#!/usr/bin/env python3
"""Sends 1,000 teams at once to each route that reads a contest, and then to all of them together.

The contest has a fifth of the most queries, to keep this short.
slow/crowded_reads_of_largest.py has the largest.
"""
import threading

from helpers.contests import MAX_TEAMS
from helpers.crowd import CrowdedContest, assert_all_answered
from helpers.service import all_at_once, call, serving, sign_in

QUERIES = 10
PAGES = ["", "/entry", "/ranking", "/truth", "/report", "/trial"]
BY_QUERY = [f"/queries/q{number}/ranking" for number in range(QUERIES)]


def assert_logout_ends_waiting_requests(contest):
    """A thief asks for the report 1,000 times, and the team logs out once the first has been answered."""
    stolen, owner = contest.teams[0], sign_in("/login", "team0")
    first = threading.Lock()

    def ask(token, **options):
        reply = contest.ask(token, "/report", **options)
        if first.acquire(blocking=False):
            call("POST", "/logout/all", owner, status=204)
        return reply.status

    assert set(all_at_once(ask, [stolen] * MAX_TEAMS)) == {200, 401}


with serving():
    contest = CrowdedContest(QUERIES)
    for page in PAGES:
        assert_all_answered(contest, page)
    assert_all_answered(contest, *BY_QUERY)
    assert_all_answered(contest, *PAGES, *BY_QUERY)
    assert_logout_ends_waiting_requests(contest)
