"""The limits on a contest, and how the scripts publish and fill one."""
import itertools
import random
from concurrent.futures import ThreadPoolExecutor

from helpers.service import call, restart

MAX_TEAMS, MAX_QUERIES, MAX_ROWS = 1000, 50, 10**12
LONGEST_TABLES = [letter * 32 for letter in "abcdefgh"]
LONGEST_NAMES = [f"q{number:031}" for number in range(MAX_QUERIES)]
LONGEST_TEXTS = {"title": "t" * 200, "description": "x" * 4000}


def steps_of(tables):
    """The steps of a query that joins each table to every other."""
    sizes = range(2, len(tables) + 1)
    return ["+".join(step) for size in sizes for step in itertools.combinations(tables, size)]


def drawn_counts(seed, names=LONGEST_NAMES):
    """Counts for each named query of the longest tables. A seed always gives the same ones."""
    dice, steps = random.Random(seed), steps_of(LONGEST_TABLES)
    return {name: {step: dice.randint(0, MAX_ROWS) for step in steps} for name in names}


def publish(organizer, truth, tables=LONGEST_TABLES, joins=None, title="Spring", description="", **options):
    """Returns the path of a contest that has a query for each name in `truth`.

    Unless `joins` are given, each table is joined to every other.
    """
    shape = {"description": description, "tables": tables, "joins": joins or list(itertools.combinations(tables, 2))}
    queries = [shape | {"name": name, "true_counts": counts} for name, counts in truth.items()]
    created = call("POST", "/contests", organizer, {"title": title, "queries": queries} | options, 201)
    return f"/contests/{created['id']}"


def enter_all(contest, teams, body_of):
    """Seals `body_of(number)` for each team. The server is killed halfway, and mustn't lose any."""

    def enter(number):
        call("PUT", f"{contest}/entry", teams[number], body_of(number))

    half = len(teams) // 2
    with ThreadPoolExecutor(4) as pool:
        list(pool.map(enter, range(half)))
        restart()
        list(pool.map(enter, range(half, len(teams))))
