#!/usr/bin/env python3
"""Gives the organizer the longest password, and then dismisses her. Unlike a scene, it uses real hashes."""
from helpers.service import PASSWORD, call, restart, serving, sign_in

LONGEST_PASSWORD = "a long password " * 256

with serving():
    earlier = sign_in("/login", "olga")
    body = {"old_password": PASSWORD, "new_password": LONGEST_PASSWORD}
    token = call("POST", "/password", earlier, body)["token"]
    call("GET", "/contests", earlier, status=401)
    call("GET", "/contests", token)

    restart(DISMISS_ORGANIZER="olga")
    restart()
    call("GET", "/contests", token, status=401)
    call("POST", "/login", body={"name": "olga", "password": LONGEST_PASSWORD}, status=403)
