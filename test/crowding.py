#!/usr/bin/env python3
"""Checks that one client can't keep the others out by holding the built server's connections.

The test runner sets PROGRAM and PORT, and starts this in an empty folder.
"""
import os
import resource
import secrets
import socket
import subprocess
from contextlib import ExitStack

PORT = int(os.environ["PORT"])
STAFF = secrets.token_hex(16)
FILES = 512  # The server can open this many, so it can't hold that many connections.


class Client(ExitStack):
    """Someone with any number of connections, which stay open until the `with` ends."""

    def send(self, text):
        """Sends the text on a new connection, and returns a file of the replies."""
        connection = self.enter_context(socket.create_connection(("127.0.0.1", PORT), timeout=60))
        connection.sendall(text.encode())
        return self.enter_context(connection.makefile(encoding="utf-8"))

    def log_in(self, token):
        return self.send(f"LOGIN {token}\n").readline().rstrip("\n")


def run(token, line):
    with Client() as client:
        replies = client.send(f"LOGIN {token}\n{line}\n")
        greeting = replies.readline()
        assert greeting.startswith("OK "), f"{line} was kept out: {greeting}"
        return replies.readline().rstrip("\n")


def enroll(role, name):
    return run(STAFF, f"ENROLL {role} {name}").removeprefix("OK ")


def check_staff_can_revoke_a_crowd():
    token = enroll("family", "eve")
    with Client() as eve:
        for _ in range(FILES):
            if not eve.log_in(token).startswith("OK "):
                break
        assert run(STAFF, "REVOKE eve") == "OK"


def check_others_are_served(who, greeting, rest, others):
    """Someone sends the same text on every connection that they can get, and reads no reply."""
    with Client() as crowd:
        for _ in range(FILES):
            replies = crowd.send(greeting + rest)
            if greeting and not replies.readline().startswith("OK "):
                break
        print(f"{who} has sent {rest[:20]!r}", flush=True)
        for token in others:
            assert run(token, "PLACES") == "OK 1"


def check_every_crowd():
    assert run(STAFF, "PLACE north gate") == "OK"
    assert run(STAFF, f"GRAVE ada north 60 {'x' * 1_000}") == "OK"
    others = [STAFF, enroll("family", "cole"), enroll("visitor", "vic")]
    for role in ["family", "visitor"]:
        for i, rest in enumerate(["", "GRAV", "END\n" * 10, "GRAVES\n" * 500]):
            greeting = f"LOGIN {enroll(role, f'{role}{i}')}\n"
            check_others_are_served(f"a {role}", greeting, rest, others)
    for rest in ["", "LOG"]:
        check_others_are_served("a stranger", "", rest, others)


server = subprocess.Popen(
    [os.environ["PROGRAM"], "--listen", f"127.0.0.1:{PORT}"],
    env={**os.environ, "STAFF_TOKENS": f"sam:{STAFF}"},
    stdout=subprocess.PIPE,
    preexec_fn=lambda: resource.setrlimit(resource.RLIMIT_NOFILE, (FILES, FILES)),
)
try:
    assert server.stdout.readline().startswith(b"listening on ")
    check_every_crowd()
    check_staff_can_revoke_a_crowd()
finally:
    server.kill()
