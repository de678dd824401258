"""A full contest, and a check that all of its teams can ask for something at once."""
import collections
import hashlib
import itertools
import json
import random
import threading
from concurrent.futures import ThreadPoolExecutor

from helpers.service import all_at_once, call, send, sign_in, sign_up_teams

MAX_TEAMS, MAX_ROWS = 1000, 10**12


class Contest:
    """It's scored by ratio, has open results, and has closed. Each table is joined to every other."""

    def __init__(self, queries, tables):
        dice = random.Random(0)
        steps = ["+".join(step) for size in range(2, 9) for step in itertools.combinations(tables, size)]

        def counts():
            return {f"q{number}": {step: dice.randint(0, MAX_ROWS) for step in steps} for number in range(queries)}

        self.organizer, self.teams = sign_in("/login", "olga"), sign_up_teams(MAX_TEAMS)
        shape = {"tables": tables, "joins": list(itertools.combinations(tables, 2))}
        listed = [shape | {"name": name, "true_counts": truth} for name, truth in counts().items()]
        self.published = {"title": "Crowded", "scoring": "ratio", "open_results": True, "queries": listed}
        self.path = self.publish()

        bodies = [json.dumps({"estimates": counts()}).encode() for _ in range(20)]
        self.bodies = dict(zip(self.teams, itertools.cycle(bodies)))
        with ThreadPoolExecutor(4) as pool:
            list(pool.map(lambda team: call("PUT", f"{self.path}/entry", team, self.bodies[team]), self.teams))
        call("POST", f"{self.path}/close", self.organizer, status=204)

    def publish(self):
        return f"/contests/{call('POST', '/contests', self.organizer, self.published, 201)['id']}"

    def ask(self, team, page, **options):
        """The reply has a hash in place of its body, since 1,000 of those can take gigabytes."""
        method, body = ("POST", self.bodies[team]) if page == "/trial" else ("GET", None)
        reply = send(method, self.path + page, team, body, **options)
        return reply._replace(body=hashlib.sha256(reply.body).digest())


def assert_all_answered(contest, *pages):
    """Each team asks for one of the pages, and within a minute gets the answer that it gets alone.

    Meanwhile, each entry in another contest is sealed within five seconds.
    """
    wanted = dict(zip(contest.teams, itertools.cycle(pages)))
    other, has_dispersed = contest.publish(), threading.Event()

    def ask(team, **options):
        return contest.ask(team, wanted[team], **options)

    def keep_sealing():
        waits = []
        for team in itertools.cycle(contest.teams):
            reply = send("PUT", f"{other}/entry", team, contest.bodies[team])
            assert reply.status == 200, reply
            waits.append(reply.seconds)
            if has_dispersed.wait(0.2):
                return max(waits)

    with ThreadPoolExecutor(4) as pool:
        sealing = pool.submit(keep_sealing)
        try:
            replies = all_at_once(ask, contest.teams)
        finally:
            has_dispersed.set()

        statuses = collections.Counter(reply.status for reply in replies)
        answered_in, sealed_in = max(reply.seconds for reply in replies), sealing.result()
        name = f"/contests/:id{pages[0]}" if len(pages) == 1 else f"{len(pages)} pages"
        print(f"{name}: {dict(statuses)} in {answered_in:.1f} s, and sealing took {sealed_in:.1f} s")
        assert statuses == {200: MAX_TEAMS} and answered_in < 60 and sealed_in < 5

        alone = pool.map(lambda team: ask(team).body, contest.teams)
        assert [reply.body for reply in replies] == list(alone)
