#!/usr/bin/env python3
"""Has all 1,000 teams of the largest contest ask for each of its results at the same moment.

It takes a few minutes, and needs 4 cores to itself:

    stet build && PROGRAM=tmp/main PORT=8080 slow/crowded_reads_of_largest.py
"""
import os
import sys
from functools import partial

sys.path.insert(0, os.path.join(os.path.dirname(__file__), "../test"))

from helpers.contests import MAX_QUERIES
from helpers.crowd import CrowdedContest, assert_all_answered
from helpers.service import all_at_once, serving

with serving():
    contest = CrowdedContest(MAX_QUERIES)
    for page in ["/report", "/truth", "/ranking", "/queries/q49/ranking", "/trial", "/entry", ""]:
        assert_all_answered(contest, page)

    # This crowd is too large for a minute on 4 cores, so some are told to come back.
    replies = all_at_once(partial(contest.ask, page="/report"), contest.teams * 6)
    turned_away = [reply for reply in replies if reply.status != 200]
    print(f"of {len(replies)} requests for a report, {len(turned_away)} were turned away")
    assert all(reply.status == 503 and reply.headers["retry-after"] for reply in turned_away)
