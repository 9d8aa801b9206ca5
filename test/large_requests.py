#!/usr/bin/env python3
"""Times catch-up requests on 100,000 interests and 10,000 open tenders of 100 matches each.

One feed also has half of those million matches declined.
"""
import subprocess
import sys

sys.dont_write_bytecode = True
from harness import PROGRAM, run_until_receipts, write_feed

TIME_LIMIT = 20
DESCRIPTION = " ".join(f"word{n}" for n in range(100))

# Each of 1,000 suppliers is interested in 100 of the 1,000 categories, so in 1,000 tenders.
tenders = [
    {
        "type": "tender",
        "id": f"T-{n}",
        "version": 1,
        "title": "Supplies",
        "description": DESCRIPTION,
        "categories": [f"works/{n % 1000}/roads"],
        "regions": ["uk/wales"],
        "deadline": f"2090-01-{n % 28 + 1:02}T12:00:00Z",
    }
    for n in range(10_000)
]
interests = [
    {
        "type": "interest",
        "supplier": f"s{n // 100}@example.com",
        "name": f"n{n}",
        "categories": [f"works/{n % 1000}"],
        "regions": ["uk"],
        "excluded_words": ["asbestos"],
    }
    for n in range(100_000)
]

# Half of the suppliers who match each tender decline it.
declines = [
    {"type": "decline", "supplier": f"s{s}@example.com", "tender": f"T-{n}"}
    for n in range(10_000)
    for s in range(n % 1000 // 100, 1000, 20)
]


def news(run):
    """Returns what each receipt says, without its request's id."""
    return [line.split(": ")[1] for line in run.lines]


def test_requests(name, requests, early_declines=(), late_declines=()):
    write_feed([*early_declines, *tenders, *interests, *late_declines, *requests])
    picks = 1_000_000 - len(early_declines) - len(late_declines)
    with open("feed", "rb") as feed:
        printed = subprocess.check_output([PROGRAM, "match"], stdin=feed, timeout=TIME_LIMIT)
    assert printed.count(b"@") == picks

    run = run_until_receipts(name, len(requests))
    print(f"{name}: {run.seconds:.1f} s")
    assert run.seconds < TIME_LIMIT
    assert news(run) == [f"saved, with {picks // len(requests)} to send"] * len(requests)

    # After the kill, the last request is still saved, and so is every pick.
    write_feed([requests[-1], {"type": "catch_up", "id": "more"}])
    again = run_until_receipts(name, 2)
    assert news(again) == ["skipped, as it's already saved", "saved, with 0 to send"]


test_requests("everyone", [{"type": "catch_up", "id": "C-1"}])
test_requests(
    "each",
    [{"type": "catch_up", "id": f"C-{n}", "supplier": f"s{n}@example.com"} for n in range(1000)],
)
test_requests("declined", [{"type": "catch_up", "id": "C-1"}], declines[::2], declines[1::2])
