#!/usr/bin/env python3
"""Checks that a request with a small limit is quick and small, however many tenders match."""
import collections
import itertools
import json
import random
import sys

sys.dont_write_bytecode = True
from harness import run_on_feed, run_until_receipts, write_feed

TIME_LIMIT = 10
MEGABYTES = 500
TENDERS, SUPPLIERS = 10_000, 20_000
KINDS = ["works", "goods", "services"]


def tender(number, **fields):
    return {
        "type": "tender",
        "id": f"T{number}",
        "version": 1,
        "title": "Roads",
        "categories": [f"{KINDS[number % 3]}/x"],
        "deadline": "2091-05-01T12:00:00Z",
        **fields,
    }


def interest(number, **fields):
    return {"type": "interest", "supplier": f"s{number}@example.com", "name": "n", **fields}


def check_cost(command, run):
    print(f"  {command}: {run.seconds:.1f} s, {run.megabytes} MB", flush=True)
    assert run.seconds < TIME_LIMIT and run.megabytes < MEGABYTES


def picks(name, tenders, interests, **terms):
    """Returns how many suppliers each tender is picked for, in `match`, and checks `run` too."""
    print(name)
    write_feed(itertools.chain(tenders, interests, [{"type": "catch_up", "id": "C-1", **terms}]))

    matched = run_on_feed(["match"], '{"catch_up":"C-1"', time_limit=TIME_LIMIT)
    check_cost("match", matched)
    reports = map(json.loads, matched.lines)
    counts = collections.Counter({each["tender"]: len(each["suppliers"]) for each in reports})

    worked = run_until_receipts(name, 1, TIME_LIMIT)
    check_cost("run", worked)
    assert worked.lines == [f'catch-up "C-1": saved, with {sum(counts.values())} to send']
    return counts


def test_broad_categories():
    tenders = [tender(n) for n in range(TENDERS)]
    interests = (interest(n, categories=[KINDS[n % 3]]) for n in range(SUPPLIERS))
    assert picks("three", tenders, interests, limit=1) == {"T0": 6667, "T1": 6667, "T1001": 6666}
    assert picks("none", tenders, map(interest, range(SUPPLIERS)), limit=1) == {"T0": SUPPLIERS}


def test_drawn_feed(seed):
    """Every interest matches hundreds of tenders or more, and no two need be alike."""
    rng = random.Random(seed)
    regions = ["uk", "uk/wales", "uk/wales/conwy"]
    year = rng.choice([
        lambda n: 2100 + n // 100,
        lambda n: 2200 - n // 100,
        lambda n: 2100 + n % 3 * 40,  # All of one category close before any of the next.
        lambda n: rng.randint(2100, 2200),
    ])
    tenders = [
        tender(
            n,
            deadline=f"{year(n)}-05-01T12:00:00Z",
            regions=rng.sample(regions, rng.randrange(2)),
            value=rng.randrange(1000),
            description=" ".join(f"word{rng.randrange(1000)}" for _ in range(100)),
        )
        for n in range(TENDERS)
    ]

    choices = {
        "categories": lambda n: rng.sample(KINDS, rng.randint(1, 3)) + [f"own/{n}"],
        "regions": lambda n: [rng.choice(regions), f"own/{n}"],
        "min_value": lambda n: rng.randrange(500),
        "excluded_words": lambda n: [f"word{rng.randrange(1000)}" for _ in range(3)],
    }
    fields = rng.sample(sorted(choices), rng.randint(1, 4))
    each = rng.randint(1, 3)
    interests = (
        interest(n // each, name=f"n{n}", **{field: choices[field](n) for field in fields})
        for n in range(SUPPLIERS * each)
    )

    terms = {"limit": rng.randint(1, 5), "closes_after": rng.choice([None, "2099-01-01T00:00:00Z"])}
    counts = picks(f"seed-{seed}", tenders, interests, **terms)
    assert sum(counts.values()) == terms["limit"] * SUPPLIERS


for seed in range(6):
    test_drawn_feed(seed)
test_broad_categories()
