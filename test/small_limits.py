#!/usr/bin/env python3
"""Checks that a request with a small limit is quick and small, however many tenders match."""
import collections
import json
import os
import random
import socket
import subprocess
import threading
import time

PROGRAM = os.environ["PROGRAM"]
TIME_LIMIT = 10
MEGABYTES = 500
TENDERS, SUPPLIERS = 10_000, 20_000
KINDS = ["works", "goods", "services"]


def tender(number, **fields):
    return {
        "type": "tender",
        "id": f"T{number}",
        "version": 1,
        "title": "Roads",
        "categories": [f"{KINDS[number % 3]}/x"],
        "deadline": "2091-05-01T12:00:00Z",
        **fields,
    }


def interest(number, **fields):
    return {"type": "interest", "supplier": f"s{number}@example.com", "name": "n", **fields}


def request_lines(arguments, url=""):
    """Runs the program on the feed, and returns what it prints about the request."""
    start = time.monotonic()
    with open("feed", "rb") as feed:
        program = subprocess.Popen(
            [PROGRAM, *arguments],
            stdin=feed,
            stdout=subprocess.PIPE,
            stderr=subprocess.DEVNULL,
            env=dict(os.environ, MAIL_URL=url, MAIL_TOKEN="t"),
            text=True,
        )
    timer = threading.Timer(TIME_LIMIT, os.kill, [program.pid, 9])
    timer.start()
    found = []
    for line in program.stdout:
        if "C-1" in line:
            found.append(line)
        if line.startswith("catch-up "):
            os.kill(program.pid, 9)  # The worker would go on to send the letters.
    timer.cancel()
    megabytes = os.wait4(program.pid, 0)[2].ru_maxrss // 1024
    took = time.monotonic() - start
    print(f"  {arguments[0]}: {took:.1f} s, {megabytes} MB", flush=True)
    assert took < TIME_LIMIT and megabytes < MEGABYTES
    return found


def picks(name, tenders, interests, **terms):
    """Returns how many suppliers each tender is picked for, in `match`, and checks `run` too."""
    print(name)
    with open("feed", "w") as feed:
        for events in [tenders, interests, [{"type": "catch_up", "id": "C-1", **terms}]]:
            feed.writelines(json.dumps(event) + "\n" for event in events)

    reports = map(json.loads, request_lines(["match"]))
    counts = collections.Counter({each["tender"]: len(each["suppliers"]) for each in reports})
    with socket.socket() as unreachable:
        unreachable.bind(("127.0.0.1", 0))
        url = f"http://127.0.0.1:{unreachable.getsockname()[1]}"
        receipts = request_lines(["run", "--data", name], url)
    assert receipts == [f'catch-up "C-1": saved, with {sum(counts.values())} to send\n']
    return counts


def test_broad_categories():
    tenders = [tender(n) for n in range(TENDERS)]
    interests = (interest(n, categories=[KINDS[n % 3]]) for n in range(SUPPLIERS))
    assert picks("three", tenders, interests, limit=1) == {"T0": 6667, "T1": 6667, "T1001": 6666}
    assert picks("none", tenders, map(interest, range(SUPPLIERS)), limit=1) == {"T0": SUPPLIERS}


def test_drawn_feed(seed):
    """Every interest matches hundreds of tenders or more, and no two need be alike."""
    rng = random.Random(seed)
    regions = ["uk", "uk/wales", "uk/wales/conwy"]
    year = rng.choice([
        lambda n: 2100 + n // 100,
        lambda n: 2200 - n // 100,
        lambda n: 2100 + n % 3 * 40,  # All of one category close before any of the next.
        lambda n: rng.randint(2100, 2200),
    ])
    tenders = [
        tender(
            n,
            deadline=f"{year(n)}-05-01T12:00:00Z",
            regions=rng.sample(regions, rng.randrange(2)),
            value=rng.randrange(1000),
            description=" ".join(f"word{rng.randrange(1000)}" for _ in range(100)),
        )
        for n in range(TENDERS)
    ]

    choices = {
        "categories": lambda n: rng.sample(KINDS, rng.randint(1, 3)) + [f"own/{n}"],
        "regions": lambda n: [rng.choice(regions), f"own/{n}"],
        "min_value": lambda n: rng.randrange(500),
        "excluded_words": lambda n: [f"word{rng.randrange(1000)}" for _ in range(3)],
    }
    fields = rng.sample(sorted(choices), rng.randint(1, 4))
    each = rng.randint(1, 3)
    interests = (
        interest(n // each, name=f"n{n}", **{field: choices[field](n) for field in fields})
        for n in range(SUPPLIERS * each)
    )

    terms = {"limit": rng.randint(1, 5), "closes_after": rng.choice([None, "2099-01-01T00:00:00Z"])}
    counts = picks(f"seed-{seed}", tenders, interests, **terms)
    assert sum(counts.values()) == terms["limit"] * SUPPLIERS


for seed in range(6):
    test_drawn_feed(seed)
test_broad_categories()
