#!/usr/bin/env python3
"""Invites the most teams to the largest contest, has the last of them enter, and withdraws it."""
from helpers.contests import LONGEST_TEXTS, MAX_TEAMS, drawn_counts, publish
from helpers.service import call, restart, serving, sign_in, sign_up_teams

with serving():
    organizer, teams = sign_in("/login", "olga"), sign_up_teams(MAX_TEAMS + 1)
    contest = publish(organizer, drawn_counts(0), invite_only=True, **LONGEST_TEXTS)
    last_team, entry = teams[MAX_TEAMS - 1], {"estimates": drawn_counts(1)}
    call("PUT", f"{contest}/entry", last_team, entry, 403)
    for number in range(MAX_TEAMS + 1):
        status = 204 if number < MAX_TEAMS else 409
        call("POST", f"{contest}/invitations", organizer, {"team": f"team{number}"}, status)
    call("PUT", f"{contest}/entry", last_team, entry)

    call("POST", f"{contest}/withdraw", organizer, status=204)
    restart()
    assert call("GET", f"{contest}/truth", last_team, status=409)["error"] == "withdrawn"
    assert call("POST", f"{contest}/trial", last_team, entry, 409)["error"] == "withdrawn"
    assert call("GET", f"{contest}/entry", last_team)["estimates"] == entry["estimates"]
