#!/usr/bin/env python3
"""Runs the largest contest through the built server, and checks one query against every join order.

Then it ranks another by the largest ratios, and checks that against Python's exact fractions. Both are
sent trials too.
"""
import bisect
import collections
import itertools
import math
import random
from concurrent.futures import ThreadPoolExecutor
from fractions import Fraction

from helpers.contests import (
    LONGEST_NAMES, LONGEST_TABLES, LONGEST_TEXTS, MAX_QUERIES, MAX_ROWS, MAX_TEAMS,
    drawn_counts, enter_all, publish, steps_of,
)
from helpers.service import call, restart, serving, sign_in, sign_up_teams, slowest


def cost(rows, order):
    return sum(rows["+".join(sorted(order[:size]))] for size in range(2, 9))


def plan(rows):
    return list(min(itertools.permutations(LONGEST_TABLES), key=lambda order: cost(rows, order)))


def assert_trials_match_reports(contest, organizer, teams):
    """The organizer tries eight teams' sealed estimates, all at once."""
    bodies = [{"estimates": call("GET", f"{contest}/entry", team)["estimates"]} for team in teams[:8]]
    with ThreadPoolExecutor(8) as pool:
        trials = list(pool.map(lambda body: call("POST", f"{contest}/trial", organizer, body), bodies))
    for team, trial in zip(teams, trials):
        report = call("GET", f"{contest}/report", team)
        assert trial == {field: report[field] for field in report.keys() - {"team", "rank"}}


def enter_by_ratio(organizer, teams):
    """Each query has one plan that costs nothing, and every other step has nearly the most rows."""
    tables = list("abcdefgh")  # Short names keep the bodies small. Judging never reads them.
    steps = steps_of(tables)
    free = {"+".join(tables[:size]) for size in range(2, 9)}
    dice = random.Random(0)

    def dear_counts():
        return {step: 0 if step in free else MAX_ROWS - dice.randrange(3) for step in steps}

    truth = {name: dear_counts() for name in LONGEST_NAMES}
    contest = publish(organizer, truth, tables, scoring="ratio", open_results=True)

    # Team 0 is perfect. The others avoid the free steps, so many tie, and many nearly do.
    guesses = [{step: MAX_ROWS if step in free else dice.randrange(9) for step in steps} for _ in range(99)]
    entries = [truth] + [{name: dice.choice(guesses) for name in LONGEST_NAMES} for _ in teams[1:]]
    enter_all(contest, teams, lambda number: {"estimates": entries[number]})
    return contest


def assert_ranked(standings, measure):
    places = sorted((measure(standing), standing["team"]) for standing in standings)
    measures = [place[0] for place in places]
    expected = [(1 + bisect.bisect_left(measures, value), team) for value, team in places]
    assert [(standing["rank"], standing["team"]) for standing in standings] == expected
    assert len({team for _, team in places}) == len(places) == MAX_TEAMS


def rank_by_ratio(organizer, teams):
    contest = enter_by_ratio(organizer, teams)
    call("POST", f"{contest}/close", organizer, status=204)

    def query_ranking(name):
        return call("GET", f"{contest}/queries/{name}/ranking", teams[1])

    with ThreadPoolExecutor(8) as pool:
        by_query = list(pool.map(query_ranking, LONGEST_NAMES))
    rows = collections.defaultdict(list)
    for query in by_query:
        assert_ranked(query["standings"], lambda standing: standing["true_cost"])
        for row in query["standings"]:
            exact = Fraction(row["true_cost"] + 1, query["best_cost"] + 1)
            assert row["ratio"] == math.ceil(1000 * exact)
            rows[row["team"]].append(row | {"exact": exact})

    products = {team: math.prod(row["exact"] for row in rows[team]) for team in rows}
    standings = call("GET", f"{contest}/ranking", teams[1])["standings"]
    assert_ranked(standings, lambda standing: products[standing["team"]])
    assert standings[0] == {"rank": 1, "team": "team0", "cost": 0, "score": 1000}
    for standing in standings:
        team, score = standing["team"], standing["score"]
        assert standing["cost"] == sum(row["true_cost"] for row in rows[team])
        assert (score - 1) ** MAX_QUERIES < 1000**MAX_QUERIES * products[team] <= score**MAX_QUERIES

    report = call("GET", f"{contest}/report", teams[1])
    assert {field: report[field] for field in ("rank", "team", "cost", "score")} in standings
    for query, row in zip(report["queries"], rows["team1"], strict=True):
        assert all(query[field] == row[field] for field in ("order", "true_cost", "ratio"))

    def gain(query):
        return Fraction(query["true_cost"] + 1, query["correction"]["true_cost"] + 1)

    fixable = [query for query in report["queries"] if query["correction"]]
    assert report["fix_first"] == max(fixable, key=gain)["name"]
    assert_trials_match_reports(contest, organizer, teams)


def rank_by_sum(organizer, teams, latecomer):
    truth = drawn_counts(0)  # Team 0 sends these too.
    contest = publish(organizer, truth, **LONGEST_TEXTS)
    assert sorted(call("GET", contest, organizer)["queries"][0]["steps"]) == sorted(steps_of(LONGEST_TABLES))

    enter_all(contest, teams, lambda number: {"estimates": drawn_counts(number)})
    restart()
    call("PUT", f"{contest}/entry", latecomer, {"estimates": drawn_counts(MAX_TEAMS)}, 409)

    assert call("GET", f"{contest}/entry", teams[1])["estimates"] == drawn_counts(1)
    call("GET", f"{contest}/truth", teams[1], status=409)
    call("POST", f"{contest}/trial", teams[1], {"estimates": drawn_counts(1)}, 409)
    call("POST", f"{contest}/close", organizer, status=204)
    restart()

    ranking = call("GET", f"{contest}/ranking", teams[1])
    assert len(ranking["standings"]) == MAX_TEAMS
    assert ranking["standings"][0] == {"rank": 1, "team": "team0", "cost": ranking["best_cost"]}
    disclosed = call("GET", f"{contest}/truth", teams[1])["queries"]
    assert {query["name"]: query["true_counts"] for query in disclosed} == truth
    assert sum(query["best_cost"] for query in disclosed) == ranking["best_cost"]

    report = call("GET", f"{contest}/report", teams[1])
    assert sum(query["true_cost"] for query in report["queries"]) == report["cost"]
    query = next(query for query in report["queries"] if query["correction"])
    real, guessed, advice = truth[query["name"]], drawn_counts(1)[query["name"]], query["correction"]
    assert query["order"] == plan(guessed) and query["true_cost"] == cost(real, query["order"])
    assert query["best_cost"] == cost(real, plan(real))
    assert advice["order"] == plan(guessed | {advice["step"]: real[advice["step"]]})
    assert advice["saving"] == query["true_cost"] - cost(real, advice["order"])
    assert_trials_match_reports(contest, organizer, teams)


with serving():
    olga = sign_in("/login", "olga")
    *entrants, one_too_many = sign_up_teams(MAX_TEAMS + 1)
    rank_by_sum(olga, entrants, one_too_many)
    rank_by_ratio(olga, entrants)

    for route, seconds in slowest.items():
        print(f"{route}: at most {seconds * 1000:.0f} ms")
