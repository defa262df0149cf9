#!/usr/bin/env python3
"""Fills the built server to its quotas, plans the largest walks, and kills and restarts it.

The test runner sets PROGRAM and PORT, and starts this in an empty folder. The map's graves stop at
100,000 unless the first argument gives another number.
"""
import os
import secrets
import socket
import subprocess
import sys
import time
from concurrent.futures import ThreadPoolExecutor

PORT = int(os.environ["PORT"])
STAFF = secrets.token_hex(16)
PLACES, PATHS, OPEN_REQUESTS, PER_FAMILY, PER_GRAVE = 10_000, 30_000, 100_000, 500, 10_000
GRAVES = int(sys.argv[1]) if len(sys.argv) > 1 else 100_000
CONNECTIONS = 100
LONGEST_LINK = "https://".ljust(1_000, "x")


class Client:
    def __init__(self, token):
        self.socket = socket.create_connection(("127.0.0.1", PORT), timeout=120)
        self.replies = self.socket.makefile(encoding="utf-8")
        assert self.send(f"LOGIN {token}").startswith("OK ")

    def __enter__(self):
        return self

    def __exit__(self, *_):
        self.replies.close()
        self.socket.close()

    def send_all(self, lines):
        self.socket.sendall("".join(f"{line}\n" for line in lines).encode())
        return [self.replies.readline().rstrip("\n") for _ in lines]

    def send(self, line):
        return self.send_all([line])[0]

    def listing(self, line):
        reply = self.send(line)
        assert reply.startswith("OK "), reply
        return [self.replies.readline().split() for _ in range(int(reply[3:]))]


def start_server():
    server = subprocess.Popen(
        [os.environ["PROGRAM"], "--listen", f"127.0.0.1:{PORT}"],
        env={**os.environ, "STAFF_TOKENS": f"sam:{STAFF}"},
        stdout=subprocess.PIPE,
    )
    assert server.stdout.readline().startswith(b"listening on ")
    return server


def timed(what, action):
    began = time.monotonic()
    result = action()
    print(f"{what}: {time.monotonic() - began:.2f} s", flush=True)
    return result


def run_batches(batches):
    """Sends each (token, lines) on its own connection. Returns the replies, which must be OK."""

    def run(batch):
        with Client(batch[0]) as client:
            return client.send_all(batch[1])

    with ThreadPoolExecutor(CONNECTIONS) as pool:
        replies = [reply for batch in pool.map(run, batches) for reply in batch]
    assert all(reply.startswith("OK") for reply in replies), set(replies)
    return replies


def as_staff(lines):
    return run_batches([(STAFF, lines[at : at + 100]) for at in range(0, len(lines), 100)])


def enroll(role, prefix, count):
    return [reply[3:] for reply in as_staff([f"ENROLL {role} {prefix}{i}" for i in range(count)])]


def load_map():
    """The level paths make one long ring, and the steps are shortcuts."""
    as_staff([f"PLACE p{i} {'junction' if i else 'gate'}" for i in range(PLACES)])
    ring = [f"PATH l{i} p{i} p{(i + 1) % PLACES} 1 level" for i in range(PLACES)]
    shortcuts = [
        f"PATH s{i} p{i % PLACES} p{(i + 2 + i * 7_919 % 9_000) % PLACES} {5 + i % 50} steps"
        for i in range(PATHS - PLACES)
    ]
    as_staff(ring + shortcuts)
    as_staff([f"GRAVE g{i} p{(5_000 + i * 31) % PLACES} 60 Someone, 1900" for i in range(GRAVES)])


def check_quotas(staff, spare_family):
    assert staff.send("PLACE extra gate") == "ERR full"
    assert staff.send("PATH extra p0 p1 1 level") == "ERR full"
    assert staff.send("GRAVE extra p0 1 Someone") == ("ERR full" if GRAVES == 500_000 else "OK")
    assert spare_family.send("REQUEST g0") == "ERR full"


def walk(visitor, seconds, surface):
    """Asks for a walk, checks it, and returns its graves."""
    line = f"WALK p0 {seconds} {surface}"
    summary, *legs = timed(line, lambda: visitor.listing(line))
    paths = [leg for leg in legs if leg[0] == "go"]
    stops = [leg for leg in legs if leg[0] == "stop"]
    total = sum(int(leg[3]) for leg in paths) + sum(int(leg[2]) for leg in stops)
    assert total == int(summary[2]) <= seconds
    assert paths[-1][2] == "p0"
    assert surface == "any" or all(leg[4] == "level" for leg in paths)
    return [leg[1] for leg in stops]


def check_famous_grave(staff):
    families = enroll("family", "fan", PER_GRAVE + 1)
    run_batches([(token, ["REQUEST g0"]) for token in families[:-1]])
    with Client(families[-1]) as late:
        assert late.send("REQUEST g0") == "ERR full"
    assert timed("DELIVER", lambda: staff.send(f"DELIVER g0 {LONGEST_LINK}")) == f"OK {PER_GRAVE}"


def fill_queue():
    families = enroll("family", "f", OPEN_REQUESTS // PER_FAMILY + 1)
    requests = [f"REQUEST g{i}" for i in range(OPEN_REQUESTS)]
    batches = [requests[at : at + PER_FAMILY] for at in range(0, OPEN_REQUESTS, PER_FAMILY)]
    run_batches(list(zip(families, batches)))
    return families[-1]


server = start_server()
try:
    timed("loading the map", load_map)
    with Client(STAFF) as staff:
        check_famous_grave(staff)
        with Client(timed("filling the queue", fill_queue)) as spare_family:
            check_quotas(staff, spare_family)
        oldest = staff.listing("QUEUE")[0][2]

    tokens = enroll("visitor", "v", 3)
    with Client(tokens[0]) as vic, Client(tokens[1]) as wes, Client(tokens[2]) as zoe:
        walks = [walk(vic, 86_400, "step-free"), walk(wes, 86_400, "any"), walk(zoe, 3_600, "any")]
        assert oldest in walks[0] and len(walks[0]) == len(walks[1]) == 100
        assert len(set(sum(walks, []))) == len(sum(walks, []))
        assert timed("PHOTO", lambda: vic.send(f"PHOTO {oldest} {LONGEST_LINK}")) == "OK 99 clear"

    server.kill()
    server.wait()
    server = timed("restarting", start_server)
    with Client(tokens[0]) as vic:
        assert vic.send(f"PHOTO {oldest} {LONGEST_LINK}") == "ERR confirmed"
        assert vic.send("END") == "OK 99"

    server.terminate()
    assert server.wait(30) == 0
finally:
    server.kill()
