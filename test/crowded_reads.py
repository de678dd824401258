#!/usr/bin/env python3
"""Sends 1,000 teams at once to each route that reads a contest, and then to all of them together.

The contest has a fifth of the most queries, to keep this short. slow/crowds.py has the largest.
"""
from crowd import Contest, assert_all_answered
from service import serving

QUERIES = 10
PAGES = ["", "/entry", "/ranking", "/truth", "/report", "/trial"]
BY_QUERY = [f"/queries/q{number}/ranking" for number in range(QUERIES)]

with serving():
    contest = Contest(QUERIES, tables=[letter * 32 for letter in "abcdefgh"])
    for page in PAGES:
        assert_all_answered(contest, page)
    assert_all_answered(contest, *BY_QUERY)
    assert_all_answered(contest, *PAGES, *BY_QUERY)
