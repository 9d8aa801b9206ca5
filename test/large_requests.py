#!/usr/bin/env python3
"""Times catch-up requests on 100,000 interests and 10,000 open tenders of 100 matches each.

One feed also has half of those million matches declined.
"""
import json
import os
import socket
import subprocess
import tempfile
import time

PROGRAM = os.environ["PROGRAM"]
TIME_LIMIT = 20
DESCRIPTION = " ".join(f"word{n}" for n in range(100))

# Each of 1,000 suppliers is interested in 100 of the 1,000 categories, so in 1,000 tenders.
tenders = [
    {
        "type": "tender",
        "id": f"T-{n}",
        "version": 1,
        "title": "Supplies",
        "description": DESCRIPTION,
        "categories": [f"works/{n % 1000}/roads"],
        "regions": ["uk/wales"],
        "deadline": f"2090-01-{n % 28 + 1:02}T12:00:00Z",
    }
    for n in range(10_000)
]
interests = [
    {
        "type": "interest",
        "supplier": f"s{n // 100}@example.com",
        "name": f"n{n}",
        "categories": [f"works/{n % 1000}"],
        "regions": ["uk"],
        "excluded_words": ["asbestos"],
    }
    for n in range(100_000)
]

# Half of the suppliers who match each tender decline it.
declines = [
    {"type": "decline", "supplier": f"s{s}@example.com", "tender": f"T-{n}"}
    for n in range(10_000)
    for s in range(n % 1000 // 100, 1000, 20)
]


def lines(events):
    return "".join(json.dumps(event) + "\n" for event in events).encode()


def receipts(folder, feed, count):
    """Runs the worker until that many requests have their receipts, and then kills it."""
    with tempfile.TemporaryFile() as file, socket.socket() as unreachable:
        file.write(feed)
        file.seek(0)
        unreachable.bind(("127.0.0.1", 0))
        url = f"http://127.0.0.1:{unreachable.getsockname()[1]}"
        worker = subprocess.Popen(
            [PROGRAM, "run", "--data", folder],
            stdin=file,
            stdout=subprocess.PIPE,
            stderr=subprocess.DEVNULL,
            env=dict(os.environ, MAIL_URL=url, MAIL_TOKEN="t"),
            text=True,
        )
        try:
            found = (line for line in worker.stdout if line.startswith("catch-up "))
            return [next(found).strip().split(": ")[1] for _ in range(count)]
        finally:
            worker.kill()
            worker.wait()


def test_requests(name, requests, early_declines=(), late_declines=()):
    feed = lines([*early_declines, *tenders, *interests, *late_declines, *requests])
    picks = 1_000_000 - len(early_declines) - len(late_declines)
    printed = subprocess.check_output([PROGRAM, "match"], input=feed, timeout=TIME_LIMIT)
    assert printed.count(b"@") == picks

    start = time.monotonic()
    saved = receipts(name, feed, len(requests))
    took = time.monotonic() - start
    print(f"{name}: {took:.1f} s")
    assert took < TIME_LIMIT
    assert set(saved) == {f"saved, with {picks // len(requests)} to send"}

    # After the kill, the last request is still saved, and so is every pick.
    again = receipts(name, lines([requests[-1], {"type": "catch_up", "id": "more"}]), 2)
    assert again == ["skipped, as it's already saved", "saved, with 0 to send"]


test_requests("everyone", [{"type": "catch_up", "id": "C-1"}])
test_requests(
    "each",
    [{"type": "catch_up", "id": f"C-{n}", "supplier": f"s{n}@example.com"} for n in range(1000)],
)
test_requests("declined", [{"type": "catch_up", "id": "C-1"}], declines[::2], declines[1::2])
