"""A full contest, and a check that all of its teams can ask for something at once."""
import collections
import hashlib
import itertools
import json
import threading
from concurrent.futures import ThreadPoolExecutor

from helpers.contests import MAX_TEAMS, drawn_counts, enter_all, publish
from helpers.service import all_at_once, call, send, sign_in, sign_up_teams


class CrowdedContest:
    """It's scored by ratio, has open results, and has closed. Its queries are named q0, q1 and so on."""

    def __init__(self, queries):
        names = [f"q{number}" for number in range(queries)]
        self.organizer, self.teams = sign_in("/login", "olga"), sign_up_teams(MAX_TEAMS)
        self.truth = drawn_counts(0, names)
        self.path = self.publish_copy()

        bodies = [json.dumps({"estimates": drawn_counts(seed, names)}).encode() for seed in range(1, 21)]
        self.bodies = dict(zip(self.teams, itertools.cycle(bodies)))
        enter_all(self.path, self.teams, lambda number: self.bodies[self.teams[number]])
        call("POST", f"{self.path}/close", self.organizer, status=204)

    def publish_copy(self):
        return publish(self.organizer, self.truth, scoring="ratio", open_results=True)

    def ask(self, team, page, **options):
        """The reply has a hash in place of its body, since 1,000 of those can take gigabytes."""
        method, body = ("POST", self.bodies[team]) if page == "/trial" else ("GET", None)
        reply = send(method, self.path + page, team, body, **options)
        return reply._replace(body=hashlib.sha256(reply.body).digest())


def assert_all_answered(contest, *pages):
    """Each team asks for one of the pages, and within a minute gets the answer that it gets alone.

    Meanwhile, each entry in another contest is sealed within five seconds.
    """
    wanted = dict(zip(contest.teams, itertools.cycle(pages)))
    other, has_dispersed = contest.publish_copy(), threading.Event()

    def ask(team, **options):
        return contest.ask(team, wanted[team], **options)

    def keep_sealing():
        waits = []
        for team in itertools.cycle(contest.teams):
            reply = send("PUT", f"{other}/entry", team, contest.bodies[team])
            assert reply.status == 200, reply
            waits.append(reply.seconds)
            if has_dispersed.wait(0.2):
                return max(waits)

    with ThreadPoolExecutor(4) as pool:
        sealing = pool.submit(keep_sealing)
        try:
            replies = all_at_once(ask, contest.teams)
        finally:
            has_dispersed.set()

        statuses = collections.Counter(reply.status for reply in replies)
        answered_in, sealed_in = max(reply.seconds for reply in replies), sealing.result()
        name = f"/contests/:id{pages[0]}" if len(pages) == 1 else f"{len(pages)} pages"
        print(f"{name}: {dict(statuses)} in {answered_in:.1f} s, and sealing took {sealed_in:.1f} s")
        assert statuses == {200: MAX_TEAMS} and answered_in < 60 and sealed_in < 5

        alone = pool.map(lambda team: ask(team).body, contest.teams)
        assert [reply.body for reply in replies] == list(alone)
