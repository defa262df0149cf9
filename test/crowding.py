#!/usr/bin/env python3
"""Checks that one client can't keep the others out by holding the built server's connections."""
from contextlib import ExitStack

from harness import STAFF, Connection, running_server, signed_in

FILES = 512  # The server can open this many, so it can't hold that many connections.


def run(token, line):
    with signed_in(token, timeout=60) as client:
        return client.send(line)


def enroll(role, name):
    return run(STAFF, f"ENROLL {role} {name}").removeprefix("OK ")


def check_staff_can_revoke_a_crowd():
    token = enroll("family", "eve")
    with ExitStack() as crowd:
        for _ in range(FILES):
            eve = crowd.enter_context(Connection())
            if not eve.send(f"LOGIN {token}").startswith("OK "):
                break
        assert run(STAFF, "REVOKE eve") == "OK"


def check_others_are_served(who, greeting, rest, others):
    """Someone sends the same text on every connection that they can get, and reads no reply."""
    with ExitStack() as crowd:
        for _ in range(FILES):
            connection = crowd.enter_context(Connection())
            connection.write(greeting + rest)
            if greeting and not connection.read_line().startswith("OK "):
                break
        print(f"{who} has sent {rest[:20]!r}", flush=True)
        for token in others:
            assert run(token, "PLACES") == "OK 1"


def check_every_crowd():
    assert run(STAFF, "PLACE north gate") == "OK"
    assert run(STAFF, f"GRAVE ada north 60 {'x' * 1_000}") == "OK"
    others = [STAFF, enroll("family", "cole"), enroll("visitor", "vic")]
    for role in ["family", "visitor"]:
        for i, rest in enumerate(["", "GRAV", "END\n" * 10, "GRAVES\n" * 500]):
            greeting = f"LOGIN {enroll(role, f'{role}{i}')}\n"
            check_others_are_served(f"a {role}", greeting, rest, others)
    for rest in ["", "LOG"]:
        check_others_are_served("a stranger", "", rest, others)


with running_server(max_files=FILES):
    check_every_crowd()
    check_staff_can_revoke_a_crowd()
