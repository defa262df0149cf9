#!/usr/bin/env python3
"""Fills the built server to its quotas, plans the largest walks, and kills and restarts it.
Then fills a second server with the longest pages of WALKS and MISSED, and long ones of REPORTS.

The map's graves stop at 100,000 unless the first argument gives another number, and the visitors
who report paths at 1,000 unless the second does.
"""
import sys
import time
from concurrent.futures import ThreadPoolExecutor

from harness import STAFF, running_server, signed_in

PLACES, PATHS, OPEN_REQUESTS, PER_FAMILY, PER_GRAVE = 10_000, 30_000, 100_000, 500, 10_000
GRAVES = int(sys.argv[1]) if len(sys.argv) > 1 else 100_000
REPORTERS = int(sys.argv[2]) if len(sys.argv) > 2 else 1_000
CONNECTIONS, PAGE, STOPS, REPORTS = 100, 500, 100, 100
LONGEST_LINK = "https://".ljust(1_000, "x")


def timed(what, action):
    began = time.monotonic()
    result = action()
    print(f"{what}: {time.monotonic() - began:.2f} s", flush=True)
    return result


def chunks(items, size):
    return [items[at : at + size] for at in range(0, len(items), size)]


def run_batches(batches):
    """Sends each (token, lines) on its own connection. Returns the replies, which must be OK."""

    def run(batch):
        with signed_in(batch[0]) as client:
            return client.send_all(batch[1])

    with ThreadPoolExecutor(CONNECTIONS) as pool:
        replies = [reply for batch in pool.map(run, batches) for reply in batch]
    assert all(reply.startswith("OK") for reply in replies), set(replies)
    return replies


def as_staff(lines):
    return run_batches([(STAFF, batch) for batch in chunks(lines, 100)])


def enroll(role, prefix, count):
    return [reply[3:] for reply in as_staff([f"ENROLL {role} {prefix}{i}" for i in range(count)])]


def load_map():
    """The level paths make one long ring, and the steps are shortcuts."""
    as_staff([f"PLACE p{i} {'junction' if i else 'gate'}" for i in range(PLACES)])
    ring = [f"PATH l{i} p{i} p{(i + 1) % PLACES} 1 level" for i in range(PLACES)]
    shortcuts = [
        f"PATH s{i} p{i % PLACES} p{(i + 2 + i * 7_919 % 9_000) % PLACES} {5 + i % 50} steps"
        for i in range(PATHS - PLACES)
    ]
    as_staff(ring + shortcuts)
    as_staff([f"GRAVE g{i} p{(5_000 + i * 31) % PLACES} 60 Someone, 1900" for i in range(GRAVES)])


def check_quotas(staff, spare_family):
    assert staff.send("PLACE extra gate") == "ERR full"
    assert staff.send("PATH extra p0 p1 1 level") == "ERR full"
    assert staff.send("GRAVE extra p0 1 Someone") == ("ERR full" if GRAVES == 500_000 else "OK")
    assert spare_family.send("REQUEST g0") == "ERR full"


def walk(visitor, seconds, surface, replan_at=None):
    """Asks for a walk, or replans one, checks it, and returns its graves."""
    line = f"REPLAN {replan_at} {seconds}" if replan_at else f"WALK p0 {seconds} {surface}"
    summary, *legs = timed(line, lambda: visitor.listing(line))
    paths = [leg for leg in legs if leg[0] == "go"]
    stops = [leg for leg in legs if leg[0] == "stop"]
    total = sum(int(leg[3]) for leg in paths) + sum(int(leg[2]) for leg in stops)
    assert total == int(summary[2]) <= seconds
    assert paths[-1][2] == "p0"
    assert surface == "any" or all(leg[4] == "level" for leg in paths)
    return [leg[1] for leg in stops]


def check_famous_grave(staff):
    families = enroll("family", "fan", PER_GRAVE + 1)
    run_batches([(token, ["REQUEST g0"]) for token in families[:-1]])
    with signed_in(families[-1]) as late:
        assert late.send("REQUEST g0") == "ERR full"
    for verb in ["DELIVER", "RECALL", "DELIVER"]:
        assert timed(verb, lambda: staff.send(f"{verb} g0 {LONGEST_LINK}")) == f"OK {PER_GRAVE}"


def fill_queue():
    families = enroll("family", "f", OPEN_REQUESTS // PER_FAMILY + 1)
    requests = [f"REQUEST g{i}" for i in range(OPEN_REQUESTS)]
    run_batches(list(zip(families, chunks(requests, PER_FAMILY))))
    return families[-1]


def check_recall_at_the_quota(staff):
    """The queue is full, until one grave is declined. That makes room for the very first request."""
    recall = f"RECALL g0 {LONGEST_LINK}"
    assert timed("RECALL with no room", lambda: staff.send(recall)) == "OK 0"
    assert staff.send_all(["DECLINE g1 Gone", recall, recall]) == ["OK 1", "OK 1", "OK 0"]
    assert staff.listing("QUEUE")[0][0] == "1"


def check_skips(visitor):
    """The visitor skips a whole walk, which is as many skips as count."""
    skipped = walk(visitor, 86_400, "any")
    replies = timed("100 SKIPs", lambda: visitor.send_all([f"SKIP {grave}" for grave in skipped]))
    assert replies == [f"OK {left} clear" for left in reversed(range(STOPS))]
    stops = walk(visitor, 86_400, "any")
    assert len(stops) == STOPS and not set(stops) & set(skipped)
    assert visitor.send("END") == f"OK {STOPS}"
    assert walk(visitor, 86_400, "any") == skipped


def check_corrections(visitor, missed):
    """The visitor's walk has thousands of legs, and stays clear."""
    summary, *legs = visitor.listing("ROUTE")
    assert timed("MISSING", lambda: visitor.send(f"MISSING {missed}")) == "OK 98 clear"
    assert timed("UNDO", lambda: visitor.send(f"UNDO {missed}")) == "OK 99 clear"
    assert visitor.listing("ROUTE") == [summary, *legs]
    assert visitor.send(f"MISSING {missed}") == "OK 98 clear"
    path = next(leg[1] for leg in legs if leg[0] == "go")
    place = int(path[1:])
    as_staff([f"GRAVE {missed} p1 86400 Moved"])
    as_staff([f"PATH {path} p{place} p{(place + 1) % PLACES} 2 level"])
    corrected, *_ = timed(f"ROUTE of {len(legs)} legs", lambda: visitor.listing("ROUTE"))
    assert int(corrected[2]) == int(summary[2]) + sum(leg[1] == path for leg in legs)


def check_change_of_plans(visitor):
    """The visitor has 100 stops, and makes as many reports as they may."""
    stops = walk(visitor, 86_400, "any")
    replies = visitor.send_all([f"REPORT s{i}" for i in range(REPORTS + 1)])
    assert replies == ["OK"] * REPORTS + ["ERR full"]
    assert walk(visitor, 86_400, "any", replan_at="p2500") == stops

    # All but the last fit in their order, so each is searched from twice.
    total = int(visitor.listing("ROUTE")[0][2])
    kept = walk(visitor, total - 1, "any", replan_at="p2500")
    assert set(kept) <= set(stops)
    assert timed("SKIP", lambda: visitor.send(f"SKIP {kept[0]}")) == f"OK {len(kept) - 1} clear"

    needed = int(visitor.send("REPLAN p5000 1").removeprefix("ERR late "))
    assert walk(visitor, needed, "any", replan_at="p5000") == []


def begin_full_walks(gate, graves, families, visitors):
    """Returns each visitor's stops. Their requests are canceled, so that planning stays quick."""
    requests = [f"REQUEST {grave}" for grave in graves]
    ids = run_batches(list(zip(families, chunks(requests, STOPS))))
    stops = []
    for token in visitors:
        with signed_in(token) as visitor:
            stops.append([leg[1] for leg in visitor.listing(f"WALK {gate} {STOPS} any")[1:]])
    run_batches(list(zip(families, chunks([f"CANCEL {reply[3:]}" for reply in ids], STOPS))))
    return stops


def check_longest_listings():
    """Fills a page of WALKS, and then of MISSED, with the longest names and the most stops."""
    gate = "p" * 64
    graves = [f"{i:064}" for i in range((PAGE + 1) * STOPS)]
    names = [f"{i:v>64}" for i in range(PAGE + 1)]
    as_staff([f"PLACE {gate} gate"])
    as_staff([f"GRAVE {grave} {gate} 1 Someone" for grave in graves])
    tokens = [reply[3:] for reply in as_staff([f"ENROLL visitor {name}" for name in names])]
    families = enroll("family", "f", 20)
    walks = []
    for wanted, visitors in zip(chunks(graves, 20 * STOPS), chunks(tokens, 20)):
        walks += begin_full_walks(gate, wanted, families, visitors)
    assert all(len(walk) == STOPS for walk in walks)
    stops = dict(zip(names, walks))

    with signed_in(STAFF) as staff:
        listed = both_pages(staff, "WALKS")
        assert [(line[0], line[3:]) for line in listed] == sorted(stops.items())
        run_batches([(token, [f"MISSING {stops[name][0]}"]) for name, token in zip(names, tokens)])
        assert both_pages(staff, "MISSED") == sorted([stops[name][0], name] for name in names)


def check_many_reports():
    """Everyone has the most reports and the longest name, and has reported the first path."""
    paths = [f"{i:064}" for i in range(PAGE + 1)]
    names = [f"{i:r>64}" for i in range(REPORTERS)]
    as_staff(["PLACE a junction", "PLACE b junction"])
    as_staff([f"PATH {path} a b 1 level" for path in paths])
    tokens = [reply[3:] for reply in as_staff([f"ENROLL visitor {name}" for name in names])]
    reporters = {path: [] for path in paths}
    batches = []
    for i, name in enumerate(names):
        reported = [paths[0]] + [paths[1 + (i + j) % PAGE] for j in range(REPORTS - 1)]
        batches.append((tokens[i], [f"REPORT {path}" for path in reported]))
        for path in reported:
            reporters[path].append(name)
    run_batches(batches)

    with signed_in(STAFF) as staff:
        assert both_pages(staff, "REPORTS") == [[path, *sorted(reporters[path])] for path in paths]
        assert timed("CLOSE", lambda: staff.send(f"CLOSE {paths[0]}")) == "OK"
        assert [line[0] for line in staff.listing("REPORTS")] == paths[1:]


def both_pages(staff, command):
    first = timed(command, lambda: staff.listing(command))
    assert len(first) == PAGE
    return first + staff.listing(f"{command} {first[-1][0]}")


with running_server():
    timed("loading the map", load_map)
    with signed_in(STAFF) as staff:
        check_famous_grave(staff)
        with signed_in(timed("filling the queue", fill_queue)) as spare_family:
            check_quotas(staff, spare_family)
        check_recall_at_the_quota(staff)
        oldest = staff.listing("QUEUE")[0][2]

    tokens = enroll("visitor", "v", 3)
    with signed_in(tokens[0]) as vic, signed_in(tokens[1]) as wes, signed_in(tokens[2]) as zoe:
        walks = [walk(vic, 86_400, "step-free"), walk(wes, 86_400, "any"), walk(zoe, 3_600, "any")]
        assert oldest in walks[0] and len(walks[0]) == len(walks[1]) == 100
        assert len(set(sum(walks, []))) == len(sum(walks, []))
        assert timed("PHOTO", lambda: vic.send(f"PHOTO {oldest} {LONGEST_LINK}")) == "OK 99 clear"
        check_corrections(vic, next(grave for grave in walks[0] if grave != oldest))
    with signed_in(enroll("visitor", "w", 1)[0]) as visitor:
        check_change_of_plans(visitor)
    with signed_in(enroll("visitor", "x", 1)[0]) as visitor:
        check_skips(visitor)

killed_at = time.monotonic()
with running_server() as server:
    print(f"restarting: {time.monotonic() - killed_at:.2f} s", flush=True)
    with signed_in(tokens[0]) as vic:
        assert vic.send(f"PHOTO {oldest} {LONGEST_LINK}") == "ERR confirmed"
        assert vic.send("END") == "OK 98"

    server.terminate()
    assert server.wait(30) == 0

with running_server("more-data"):
    timed("the longest listings", check_longest_listings)
    timed("many reports", check_many_reports)
