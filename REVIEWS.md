# Reviews

## 2027-01-09, of bdb15aa

I found one bug, in the time and memory that a request takes. I found no lost, doubled or misordered letter
beyond the gaps listed below.

### Bug: a request with a small `limit` can take over a minute and 10 GB, and stops all mail meanwhile

**Input.** 10,000 open tenders and 20,000 suppliers, each in one of three broad categories, and then a
request for one tender each:

    python3 - > feed.jsonl <<'END'
    import json
    kinds = ["works", "goods", "services"]
    for n in range(10_000):
        print(json.dumps({"type": "tender", "id": f"T{n}", "version": 1, "title": "Roads",
                          "categories": [f"{kinds[n % 3]}/x"], "deadline": "2031-05-01T12:00:00Z"}))
    for n in range(20_000):
        print(json.dumps({"type": "interest", "supplier": f"s{n}@example.com", "name": "n",
                          "categories": [kinds[n % 3]]}))
    print(json.dumps({"type": "catch_up", "id": "C-1", "limit": 1}))
    END
    tmp/main match < feed.jsonl > /dev/null    # or `run`

**The right answer** is 20,000 picks, within seconds. README.md says that mail waits while a request is
worked out, "which takes about two seconds for a million picks", and allows 500 bytes of memory for each
notice, which here is 10 MB. The feed is no larger than those under its "Size", and `limit` is what an
operator would use to keep a request for everyone small.

**What it did.** It made 20,000 picks, but `run` took 40 s and 6 GB on four cores, and `match` took 49 s.
With other letters waiting, no call was made for 41 s. With 10,000 tenders and 10,000 interests that name
no category, 10,000 picks took 83 s and 10 GB. For comparison, the first feed with a request for each
supplier took 21 s and 44 MB.

### For the owner to decide

I saw each of these. README.md or NOTES.md allows them, but they could hurt a supplier.

1. **A 404 for one address stops everyone's mail for as long as the service gives it.** Ann's letter got
   404, and Bo was sent nothing in four runs. Ann's declining, removing her interest and canceling the
   tender didn't clear it, as her letter had begun. Should there be a way to drop one letter?
2. **One supplier can be first on every tender that they share with another.** Ann wants `x`, Cy wants `y`
   and Bo wants anything. With tenders in the order `x`, `y`, `y`, repeated, Ann heard before Bo on all 20 in
   `x`, because Bo had been first on a `y` in between. Each was first 20 times overall. Is that what rule 7
   means? README.md said that Bo would be ahead next time, and called that proved.
3. **A letter counts as begun even if its call never connected.** Ann's first letter met a refused
   connection. She then declined, and the tender was canceled. The next run sent her version 1, as open,
   and then the cancellation. Should a decline stop a letter that can't have reached the service?
4. **Someone who was told and then declines can miss the cancellation.** Ann's first letter was delivered,
   but its reply was lost and the retry got 403. She declined, the tender was canceled, and she was sent
   nothing, with exit code 0.
5. **Someone who has declined isn't told of a reopening that keeps the deadline,** so their last letter
   wrongly says that it's canceled. This goes with the open question in NOTES.md.
6. **After a restart, a waiting letter can begin before the feed's first line is read.** With Ann's first
   letter waiting and her decline as the only input, she was sent it at `--rate 100`, but not at 10 or 50.
7. **A refused first letter is followed by a tender that no longer matches.** Ann excludes "asbestos".
   Version 1 got 413, version 2 mentioned asbestos, and she was sent version 2 as her first letter.
8. **Case isn't ignored for Turkish İ, or for Greek capitals that drop their accent.** The region
   `tr/istanbul` doesn't match `tr/İstanbul`, so that supplier misses the tender with no warning. `inşaat`
   doesn't exclude "İNŞAAT", nor `οδός` "ΟΔΟΣ". That's Unicode's default rule, but README.md only says
   "Case is ignored". As it does say, a word inside Japanese text isn't found.
9. **After a kill, a journal that's been cut short still opens,** as from an incomplete copy. The run logged
   that it removed 28 bytes, and exited with 0. It had forgotten a decline and a delivery, so it mailed the
   declined tender and left out a cancellation. After a clean exit, a cut journal is refused.

### What else I tried

- 800 random histories of six runs each on the built program, against a model of my own, with interests,
  amendments, requests, declines and 413s. Half also had kills, SIGTERM, 500s and lost replies.
- Odd words, codes, addresses, ids, values and deadlines, with a restart after each odd tender. A byte-order
  mark, CRLF, invalid UTF-8, a feed line inside a description, a 90 MB description, and `match` fed its own
  output.
- Redirects, `Retry-After` with huge, cut or garbled bodies, and a `MAIL_URL` with a path or a query.
- A journal that's damaged, missing a file, reached through a link or replaced while in use, and a second
  worker on it.
- The pace during bursts of broad tenders. It held, though mail paused for 5 s while 1,000 tenders of 5,000
  matches each were taken in, and for 29 s during 60 requests for everyone in a row.

I didn't try a real power cut, a full disk or TLS.
