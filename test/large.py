#!/usr/bin/env python3
"""Runs the built program on thousands of interests, and compares it with checking every one.

The worker is also killed in the middle of its work, and given the feed again.
"""
import collections
import json
import os
import random
import subprocess
import sys
import threading
import time

sys.dont_write_bytecode = True
sys.path.insert(0, os.path.join(os.path.dirname(__file__), "..", "examples"))
import mail_service
from harness import PROGRAM, lines

WORDS = [f"word{n}" for n in range(300)]
rng = random.Random(1)


def code(depth):
    return "/".join(str(rng.randrange(12)) for _ in range(depth))


def new_interest(number):
    low = rng.randrange(500)
    return {
        "type": "interest",
        "supplier": f"s{number // 4}@example.com",
        "name": f"n{number}",
        "categories": [code(rng.randint(1, 3)) for _ in range(rng.choice([0] + [1, 2, 3] * 9))],
        "regions": [code(rng.randint(1, 2)) for _ in range(rng.choice([0] + [1, 2] * 9))],
        "min_value": low,
        "max_value": low + rng.randrange(500),
        "excluded_words": rng.sample(WORDS, rng.randrange(3)),
    }


def new_tender(number, version=1):
    return {
        "type": "tender",
        "id": f"T-{number}",
        "version": version,
        "status": "canceled" if version > 1 and rng.random() < 0.3 else "open",
        "title": "Supplies",
        "description": " ".join(rng.sample(WORDS, 60)),
        "categories": [code(3) for _ in range(rng.randint(1, 2))],
        "regions": [code(rng.randint(1, 3)) for _ in range(rng.choice([0] + [1] * 19))],
        "value": rng.randrange(1000),
        "deadline": f"2090-01-{rng.randint(1, 28):02}T12:00:00Z",
    }


def accepts(wanted, offered):
    return not wanted or any(f"{b}/".startswith(f"{a}/") for a in wanted for b in offered)


def overlap(wanted, offered):
    return not wanted or not offered or any(
        all(x == y for x, y in zip(a.split("/"), b.split("/"))) for a in wanted for b in offered
    )


def check_every_interest(tender):
    words = set(tender["description"].split())
    return sorted({
        interest["supplier"]
        for interest in interests
        if tender["status"] == "open"
        and interest["min_value"] <= tender["value"] <= interest["max_value"]
        and overlap(interest["regions"], tender["regions"])
        and accepts(interest["categories"], tender["categories"])
        and words.isdisjoint(interest["excluded_words"])
    })


def test_match():
    tenders = [new_tender(number) for number in range(5_000)]
    feed = lines(interests + tenders)
    printed = subprocess.run([PROGRAM, "match"], input=feed, stdout=subprocess.PIPE, check=True)
    reports = [json.loads(line) for line in printed.stdout.splitlines()]
    assert [report["tender"] for report in reports] == [tender["id"] for tender in tenders]
    for tender, report in list(zip(tenders, reports))[::50]:
        assert report["suppliers"] == check_every_interest(tender), tender["id"]


def test_catch_up():
    """Asks for each supplier's first two tenders, and then for the rest."""
    tenders = [new_tender(number) for number in range(100)]
    requests = [{"type": "catch_up", "id": "first", "limit": 2}, {"type": "catch_up", "id": "rest"}]
    printed = subprocess.check_output([PROGRAM, "match"], input=lines(tenders + interests + requests))

    expected, counts = {"first": [], "rest": []}, collections.Counter()
    for tender in sorted(tenders, key=lambda tender: (tender["deadline"], tender["id"])):
        matches = check_every_interest(tender)
        counts.update(matches)
        for name, picks in expected.items():
            suppliers = [each for each in matches if (counts[each] <= 2) == (name == "first")]
            if suppliers:
                picks.append({"catch_up": name, "tender": tender["id"], "version": 1, "suppliers": suppliers})
    reports = [json.loads(line) for line in printed.splitlines()]
    assert reports[len(tenders):] == expected["first"] + expected["rest"]


def test_long_fields():
    """Makes each field very long in turn. Time in the square of its length would be minutes."""
    size = 200_000
    deep, many = "/".join(["a"] * size), [f"a/{n}" for n in range(size)]
    texts = ["a" * size, "a " * size, "a" + "\u0301\u0323" * size, "a\u00ad" * size]
    cases = [({}, {field: text}) for field in ["id", "title", "description"] for text in texts]
    cases += [({"excluded_words": [text + " z"]}, {"description": text}) for text in texts]
    cases += [({"excluded_words": many}, {})]
    for phrase in ["a+ " * size + "z", "a+ " * size + "a#", "a " * size + "a#", "a" + "+" * size]:
        cases.append(({"excluded_words": [phrase]}, {"description": "a# " + "a+ " * 2 * size}))
    nearly_everywhere = [
        ("a+ " * size + "a# a+", "a+ " * 2 * size + "a# " * 2 * size),
        ("a+ a# " * (size // 2) + "a#", "a+ a# " * size),
    ]
    cases += [({"excluded_words": [phrase]}, {"description": text}) for phrase, text in nearly_everywhere]
    for field in ["categories", "regions"]:
        for wanted, offered in [(["a"], [deep]), ([deep], [deep]), (["a"], many), (many, ["a/7"])]:
            cases.append(({field: wanted}, {field: offered}))
    for wanted in [[deep], many]:
        cases += [({"regions": wanted}, {"regions": offered}) for offered in [["a"], []]]

    for wanted, offered in cases:
        interest = {"type": "interest", "supplier": "ann@example.com", "name": "n", **wanted}
        feed = lines([interest, {**new_tender(0), **offered}])
        printed = subprocess.check_output([PROGRAM, "match"], input=feed, timeout=20)
        assert json.loads(printed)["suppliers"] == ["ann@example.com"], [*wanted, *offered]

        feed = lines([{**new_tender(0), **offered}, interest, {"type": "catch_up", "id": "C-1"}])
        printed = subprocess.check_output([PROGRAM, "match"], input=feed, timeout=20)
        assert json.loads(printed.splitlines()[1])["suppliers"] == ["ann@example.com"], [*wanted, *offered]


def test_run():
    letters = []
    server = mail_service.create(0, letters.append)
    server.handle_error = lambda *_: None  # The kill breaks its connections.
    threading.Thread(target=server.serve_forever, daemon=True).start()
    command = [PROGRAM, "run", "--data", "data", "--rate", "1000"]
    settings = dict(os.environ, MAIL_URL=f"http://127.0.0.1:{server.server_port}", MAIL_TOKEN="t")
    first = [new_tender(number) for number in range(25)]
    latest = [new_tender(number, version=2) for number in range(25)]

    # The feed stays open, so this also shows that the worker doesn't wait for its end.
    worker = subprocess.Popen(command, stdin=subprocess.PIPE, stdout=subprocess.DEVNULL, env=settings)
    try:
        worker.stdin.write(lines(interests + first))
        worker.stdin.flush()
        give_up = time.monotonic() + 60
        while len(letters) < 500:
            assert time.monotonic() < give_up and worker.poll() is None
            time.sleep(0.01)
    finally:
        worker.kill()
        worker.wait()

    feed = lines(interests + first + latest)
    subprocess.run(command, input=feed, stdout=subprocess.DEVNULL, env=settings, check=True)

    heard = {}
    for letter in letters:
        heard.setdefault((letter["tender"], letter["to"]), []).append(letter)
    for before, after in zip(first, latest):
        matched_before, matched_after = check_every_interest(before), check_every_interest(after)
        assert all((after["id"], supplier) in heard for supplier in matched_after)
        for (tender_id, supplier), received in heard.items():
            if tender_id != after["id"]:
                continue
            versions = [letter["version"] for letter in received]
            assert versions in ([1, 2], [2]), (tender_id, supplier, versions)
            assert supplier in (matched_before if versions[0] == 1 else matched_after)
            assert received[0]["kind"] == "whole"
            assert (received[-1]["kind"] == "cancellation") == (after["status"] == "canceled")
            assert any(after["deadline"] in letter["text"] for letter in received)
    print(f"{len(letters)} letters")


interests = [new_interest(number) for number in range(20_000)]
test_match()
test_catch_up()
test_long_fields()
test_run()
