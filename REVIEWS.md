# Reviews

## 2027-01-09, of bdb15aa

I found one bug, in the time and memory that a request takes. I found no lost, doubled or misordered letter
beyond the gaps listed below.

### Bug: a request with a small `limit` can take over a minute and 10 GB, and stops all mail meanwhile

**Input.** 10,000 open tenders and 20,000 suppliers, each in one of three broad categories, and then a
request for one tender each:

    python3 - > feed.jsonl <<'END'
    import json
    kinds = ["works", "goods", "services"]
    for n in range(10_000):
        print(json.dumps({"type": "tender", "id": f"T{n}", "version": 1, "title": "Roads",
                          "categories": [f"{kinds[n % 3]}/x"], "deadline": "2031-05-01T12:00:00Z"}))
    for n in range(20_000):
        print(json.dumps({"type": "interest", "supplier": f"s{n}@example.com", "name": "n",
                          "categories": [kinds[n % 3]]}))
    print(json.dumps({"type": "catch_up", "id": "C-1", "limit": 1}))
    END
    tmp/main match < feed.jsonl > /dev/null    # or `run`

**The right answer** is 20,000 picks, within seconds. README.md says that mail waits while a request is
worked out, "which takes about two seconds for a million picks", and allows 500 bytes of memory for each
notice, which here is 10 MB. The feed is no larger than those under its "Size", and `limit` is what an
operator would use to keep a request for everyone small.

**What it did.** It made 20,000 picks, but `run` took 40 s and 6 GB on four cores, and `match` took 49 s.
With other letters waiting, no call was made for 41 s. With 10,000 tenders and 10,000 interests that name
no category, 10,000 picks took 83 s and 10 GB. For comparison, the first feed with a request for each
supplier took 21 s and 44 MB.

### For the owner to decide

I saw each of these. README.md or NOTES.md allows them, but they could hurt a supplier.

1. **A 404 for one address stops everyone's mail for as long as the service gives it.** Ann's letter got
   404, and Bo was sent nothing in four runs. Ann's declining, removing her interest and canceling the
   tender didn't clear it, as her letter had begun. Should there be a way to drop one letter?
2. **One supplier can be first on every tender that they share with another.** Ann wants `x`, Cy wants `y`
   and Bo wants anything. With tenders in the order `x`, `y`, `y`, repeated, Ann heard before Bo on all 20 in
   `x`, because Bo had been first on a `y` in between. Each was first 20 times overall. Is that what rule 7
   means? README.md said that Bo would be ahead next time, and called that proved.
3. **A letter counts as begun even if its call never connected.** Ann's first letter met a refused
   connection. She then declined, and the tender was canceled. The next run sent her version 1, as open,
   and then the cancellation. Should a decline stop a letter that can't have reached the service?
4. **Someone who was told and then declines can miss the cancellation.** Ann's first letter was delivered,
   but its reply was lost and the retry got 403. She declined, the tender was canceled, and she was sent
   nothing, with exit code 0.
5. **Someone who has declined isn't told of a reopening that keeps the deadline,** so their last letter
   wrongly says that it's canceled. This goes with the open question in NOTES.md.
6. **After a restart, a waiting letter can begin before the feed's first line is read.** With Ann's first
   letter waiting and her decline as the only input, she was sent it at `--rate 100`, but not at 10 or 50.
7. **A refused first letter is followed by a tender that no longer matches.** Ann excludes "asbestos".
   Version 1 got 413, version 2 mentioned asbestos, and she was sent version 2 as her first letter.
8. **Case isn't ignored for Turkish İ, or for Greek capitals that drop their accent.** The region
   `tr/istanbul` doesn't match `tr/İstanbul`, so that supplier misses the tender with no warning. `inşaat`
   doesn't exclude "İNŞAAT", nor `οδός` "ΟΔΟΣ". That's Unicode's default rule, but README.md only says
   "Case is ignored". As it does say, a word inside Japanese text isn't found.
9. **After a kill, a journal that's been cut short still opens,** as from an incomplete copy. The run logged
   that it removed 28 bytes, and exited with 0. It had forgotten a decline and a delivery, so it mailed the
   declined tender and left out a cancellation. After a clean exit, a cut journal is refused.

### What else I tried

- 800 random histories of six runs each on the built program, against a model of my own, with interests,
  amendments, requests, declines and 413s. Half also had kills, SIGTERM, 500s and lost replies.
- Odd words, codes, addresses, ids, values and deadlines, with a restart after each odd tender. A byte-order
  mark, CRLF, invalid UTF-8, a feed line inside a description, a 90 MB description, and `match` fed its own
  output.
- Redirects, `Retry-After` with huge, cut or garbled bodies, and a `MAIL_URL` with a path or a query.
- A journal that's damaged, missing a file, reached through a link or replaced while in use, and a second
  worker on it.
- The pace during bursts of broad tenders. It held, though mail paused for 5 s while 1,000 tenders of 5,000
  matches each were taken in, and for 29 s during 60 requests for everyone in a row.

I didn't try a real power cut, a full disk or TLS.

## 2027-01-09, second review, of 9bfe255

The code is as it was for the review above, so its bug and its gaps still stand. I looked where it didn't, and
found no new bug.

### For the owner to decide

I saw each of these on the built program, with the default options. README.md or NOTES.md allows them, but they
could hurt a supplier. The worst come first, and the numbers carry on from the list above.

10. **A 429 or 503 for one address can hold up everyone's mail.** Ann was owed 20 tenders, and her letters
    always got 503. A thousand others were owed one with a later deadline, which alone takes 106 s. In 500 s,
    all 100 calls were for Ann, and nobody else was tried. A 429 did the same for the 300 s that I watched. With
    `Retry-After: 1`, she had 229 calls before anyone else had one, which at the usual 5 s would be 19 minutes.
    With 500 in place of 503, the others began within 3 s. A single letter that kept getting `Retry-After: 60`
    let three others out in five minutes. Should letters that keep being paused give way to the rest?
11. **A long letter that gets a 500 or a closed connection, rather than a 413, blocks the cancellation.** The
    service failed in that way over 10 KB. Ann was delivered version 1, version 2 added 20 KB, and version 3
    canceled the tender and had no description. Over three runs, version 2 was tried 16 times, and neither the
    cancellation nor a short letter was ever tried. That follows README.md's table of replies, but rule 2 promises
    the cancellation "however long its title or description, if the service takes the short letter". Which is meant?
12. **On a live feed, a moment of 403s holds back a cancellation until a restart or a new version.** The service
    gave 403 for two seconds, so Ann's cancellation, its short letter and a new tender were refused and logged.
    Over the next five minutes she got other mail, but not those, even after the cancellation's line came again
    and a request was made. Only the next run sent them. Should a worker that stays up try refusals again?
13. **News of a canceled tender can read as if it were open.** Version 2 canceled a tender, and version 3, still
    canceled, moved its deadline. Ann's last letter was "New deadline for tender T: Roads", with the new deadline
    and no word of its status. A change of value gave "Amended tender" in the same way.
14. **One address whose calls hang can take all the senders.** Ann and Bo matched 100 tenders, and Ann's calls
    got no reply. Bo had 34 of his letters after five minutes. With replies, both had all of theirs in 21 s.
15. **An exclusion can hide tenders that it has nothing to do with,** and the supplier can't tell. `.NET`
    excludes "Prices are net of VAT", `IT` excludes "paint it", and `heavy plant` excludes "The soil is heavy.
    Plant 40 trees."
16. **The rotation goes by the alphabet until a supplier has been first, and moves one place for each tender.**
    Of 200 suppliers who shared 20 tenders, the last by address was never better than 181st. When a `new…@`
    address signed up before each of 30 tenders, it was first on that tender, and `zed@`, who was there from the
    start, never was.
17. **Some letters tell a supplier nothing useful.** Putting the same categories in another order, or changing
    only a description's line endings, mailed an amendment. A tender whose deadline was in 2020 was mailed to a
    newcomer with "Status: open", so feeding in an archive would mail all that matches.
18. **If standard output can't be written, a live run doesn't say so until it ends.** With it on /dev/full, the
    worker ran for a minute with no receipts and no warning.

### What else I tried

None of these lost or doubled a letter, or gave a wrong answer.

- **A failing disk:** 59 runs with a limit on file size, or with ENOSPC or EIO injected into writes and syncs, once
  or from then on. Each was followed by the same feed again, and then a cancellation and a new deadline.
- **Upgrades:** journals from builds of 1e406f5, aeb803c, eee282d and aa2103a, eight each, with kills and lost
  replies before the upgrade.
- **TLS,** with a trusted and an untrusted certificate. A 413 that comes before a body of up to 20 MB has been
  read, also over TLS at up to 5 MB. Replies of 100, 103 and 204, with no length or a body that never ends, and
  `Retry-After` as a date, a fraction or 0.
- **Stopping:** SIGINT, SIGTERM, SIGHUP and a 401 while the feed was open in the middle of a line. Also 35 s of
  SIGSTOP, standard output unread for 45 s, too few file descriptors for `--senders`, and bad options.
- **The pace,** at rates of 1, 2 and 10, on a live feed with 20,000 interests. It held. After a stall at
  `--rate 10`, I twice counted 11 calls in a second while my stand-in service was busy with other trials, but
  not when I repeated those two alone.
- **Reading back the journal,** with every assigned character in an exclusion and in a category, and 150,000 random
  mixes of marks, signs and invisible characters. Also repeated JSON names, `null` fields and odd numbers.
- **Size:** 100,000 versions of one tender, amendments to a 100 KB tender that 10,000 had been told of, 100
  categories in each of 20,000 interests, and 2,000 requests over 300,000 closed tenders. The slowest was 100
  tenders of 20 KB against 20,000 interests with 20 exclusions each, which took 25 s. That's four tenders a
  second, where README.md's "Size" gives 8,000 without saying for what kind.

I didn't try a real power cut, a disk that's really full, or a proxy.
