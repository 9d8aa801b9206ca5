# Tender interest matching

A procurement office publishes tenders, which are invitations to bid. Suppliers save interests, which say
what kind of work they want. `tenders` reads both from a feed, and mails each tender to the suppliers whose
interests match it.

When a tender is amended, newcomers get all of it, and everyone who was told before gets only what changed,
even if it no longer matches them. Tenders are matched on all cores while notices go out at the mail
service's pace, with near deadlines first, and suppliers take turns to hear first. A supplier can also ask to
catch up on tenders that are still open, or decline one.

## Try it

Build it with `stet release -o out/tenders`, and keep the files in out/ together. The example feed has three
suppliers' interests and two tenders. `match` prints who matches each tender, and neither sends nor saves
anything.

```sh
out/tenders match < examples/feed.jsonl
```

```text
{"tender":"T-1","version":1,"suppliers":["ann@example.com","bo@example.com"]}
{"tender":"T-2","version":1,"suppliers":["cy@example.com"]}
```

`run` is the main job, and sends the letters. Here they go to a stand-in for the mail service, which starts
the worker once it's listening, and prints each letter that it gets. Cy's is first, as its deadline is
nearest. Ann's and Bo's follow, and are left out here.

```sh
export MAIL_URL=http://127.0.0.1:8025 MAIL_TOKEN=anything
python3 examples/mail_service.py 8025 out/tenders run --data data < examples/feed.jsonl
```

```text
journal: journal wasn't in data, so a new empty one was created there
"T-1" version 1: saved, with 2 matching
"T-2" version 1: saved, with 1 matching
To: cy@example.com
Subject: Tender T-2: Remove asbestos from a school

Tender T-2, version 1

Status: open
Title: Remove asbestos from a school
Deadline: 2031-04-01T12:00:00Z
Value: 300,000.00
Categories: works/buildings
Regions: uk/wales/cardiff
Description: not given

"T-2" version 1: whole notice to "cy@example.com" sent
...
```

A second run remembers who was told. It cancels T-2, and gives T-1 a new deadline and value. After the two
letters shown here, Bo gets the same changes as Ann, and Cy, who now matches T-1, gets the whole of it.

```sh
python3 examples/mail_service.py 8025 out/tenders run --data data < examples/amendments.jsonl
```

```text
"T-1" version 2: saved, with 2 matching
"T-2" version 2: saved, with 0 matching
To: cy@example.com
Subject: Canceled tender T-2: Remove asbestos from a school

Tender T-2, version 2
This has changed since version 1:

Status: canceled

"T-2" version 2: cancellation notice to "cy@example.com" sent
To: ann@example.com
Subject: New deadline for tender T-1: Repaint the Conwy bridge

Tender T-1, version 2
This has changed since version 1:

Deadline: 2031-06-01T12:00:00Z
Value: 250,000.00

It no longer matches your saved interests, but you'll still hear of changes.

"T-1" version 2: deadline_change notice to "ann@example.com" sent
...
```

To start the example again, remove the folder `data`.

## Running it

Set `MAIL_URL` and `MAIL_TOKEN` to your mail service's address and token, and give the feed to
`out/tenders run --data FOLDER` on standard input. It goes on until its input has ended and all notices are
sent, so for a live feed, keep a pipe open.

By default it makes up to 10 calls a second, with up to 8 under way at once. To change that, give the
service's limit as in `--rate 100 --per 1m`, and the most calls at once as in `--senders 4`.

Everything is kept in the `--data` folder, so after a signal or a crash, the next run carries on.
Each tender gets a receipt, such as `"T-1" version 1: saved, with 2 matching` or `... skipped`, once
the feed up to it is on disk. Send the feed again from the **latest run's** last receipt, or if it
printed none, from where its input began. Any earlier point will do too, as versions already saved are
skipped. But interests have no versions, and go back to how they were until the later lines have come
again, so don't go by the receipts of a run before that one.

| Exit code | Meaning |
|-|-|
| 0 | All was sent |
| 1 | The rest was sent, but some lines were rejected or notices refused |
| 2 | A wrong option or setting |
| 3 | It had to stop: the disk failed, the folder is in use, or the service's address or token is wrong |
| 101 | Standard output couldn't be written, or it panicked |
| Above 128 | A signal stopped it, or standard output was closed (141) |

## The feed

Each line is a JSON object, whose `type` is one of these. A line with an unknown field or a bad value
is reported and skipped.

| `type` | Required | Optional |
|-|-|-|
| `interest` | `supplier` (a mail address), `name` | `categories`, `regions`, `min_value`, `max_value`, `excluded_words` |
| `remove_interest` | `supplier`, `name` | |
| `tender` | `id`, `version` (from 1), `title`, `deadline` (RFC 3339) | `status` (`open` or `canceled`), `description`, `categories`, `regions`, `value` |
| `catch_up` | `id` | `supplier`, `closes_after` (RFC 3339), `limit` (from 1) |
| `decline` | `supplier`, `tender` (an id) | |

An interest replaces any with the same supplier and name. An amendment or a cancellation is the whole
tender again with a higher `version`. A lower one that arrives late is skipped, and one that reuses a
saved version's number for other terms is rejected.

An interest matches an open tender if all of these hold. Case is ignored, with the exceptions under "Limits".
- One of the tender's categories is one of the interest's or is nested in it, as `works/roads` is in
  `works`. An interest that names none accepts any.
- One of the tender's regions is one of the interest's, or either is nested in the other. So a tender in
  `uk` matches `uk/wales`, but one in `uk/scotland` doesn't. If either names no region, any will do.
- The value is in the range, including its ends, or the tender gives none. Values are in one
  currency, with up to two decimal places.
- No excluded word or phrase is in the title or the description. Only whole words count. Where an
  excluded word is directly followed by `+` or `#` signs, the tender's word must be followed by exactly
  those. So `C++` doesn't exclude "C#", but `C` excludes both. Other symbols don't count.

## Catching up

Saving an interest sends nothing by itself. This line asks for what a supplier has missed, or without
`supplier`, for what everyone has:

    {"type":"catch_up","id":"C-1","supplier":"ann@example.com","closes_after":"2031-05-01T12:00:00Z","limit":20}

It goes by the interests and tenders at its place in the feed, and picks a tender for a supplier if:
- its latest version is open, and matches one of their interests,
- its deadline is later than the clock, and than any `closes_after`,
- they haven't declined it, and
- they have no letter of it, whether delivered, waiting, under way or refused.

Picks go by deadline, nearest first, and then by the bytes of the id. With `limit`, each supplier gets
only their first that many, so a request with another id gives the next ones. Each pick is then owed the
`whole` letter like any other newcomer, and hears of later changes.

A request is saved whole or not at all, and takes effect once. Its receipt comes in order among the
tenders', and counts pairs of supplier and tender. The last of these is a rejected line:

    catch-up "C-1": saved, with 3 to send
    catch-up "C-1": skipped, as it's already saved
    catch-up "C-1": rejected, as that id is saved with other terms

`match` prints a line for each tender that's picked, and nothing for a repeated request. It reports an id
that's reused for other terms on standard error, and exits with 1. Everyone whom it has listed for a
tender counts as having a letter, unless `run` would have skipped or rejected that tender's line.

    {"catch_up":"C-1","tender":"T-2","version":3,"suppliers":["ann@example.com"]}

## Declining a tender

    {"type":"decline","supplier":"ann@example.com","tender":"T-1"}

From this line on, the supplier is left out of that tender's matches, whatever their interests. `match`
doesn't list them for it, receipts don't count them, and no request picks it for them. A first letter or
an update that's waiting is dropped, but a letter that has begun is finished.

**Someone who was told of the tender still gets its cancellation or a new deadline,** as everyone who was
told does. They get no other update, not even a reopening that keeps the deadline.

The address's case is ignored, and the id is compared exactly. A decline prints nothing, and is on disk by
the next receipt or the end of the run. It may come before the tender or any interest. Saying it twice
changes nothing, and it can't be taken back.

## What's proved, and what's tested

The compiler proves, for every input, that the matches are those that checking every interest would find, and
that whoever was told of a tender is owed its cancellation or its new deadline. It also proves that nobody's
next notice is of an older version than their last, and that calls are allowed no faster than the rate. Only
tests show that those notices do get sent, and that a crash or a failing mail service neither loses one nor
sends it twice.

The rest of this section says just where each proof stops. A **notice** is what a supplier is owed about one
tender, and a **letter** is the mail that carries it. If the mail service refuses a full letter, a **short
letter** with only the status and the deadline may follow. If the service is busy or down, there's a **hold**,
in which no call is made. "Retries, refusals and pauses" has the details.

Three gaps apply to every proof:
- The proofs are about one run. That a restart brings back the same interests, tenders, declines, requests
  and letters is only tested.
- Reading the feed is only tested, and so is acting on every line of it, in order.
- The proofs don't rule out a panic, limit the time or memory used, or show that a waiting notice is ever
  sent.

These things are proved:
- **Matches.** Each tender gets exactly the suppliers that checking every interest would find, as the
  interests stood at its place in the feed, and then just those who have declined it are taken out. One
  interest matches by the rule above for status, value, categories and regions, and only if no excluded
  word is found. Finding those words, ignoring case, the count in a receipt and what `match` prints are
  only tested.
- **Catching up.** A request picks, in order and up to its limit, exactly what checking each interest
  against each tender's latest version would find, for those who have no letter of it and haven't declined
  it. `run` saves the request and its picks together, and then just those suppliers are newly owed a
  letter. No saved request is forgotten or replaced. That it takes effect once across crashes, its receipt,
  and what `match` remembers and prints are only tested.
- **Declining.** Once `run` has taken in a decline, it keeps it. If no letter of that tender had begun for
  the supplier, none ever does. Otherwise a letter that's under way stays as it is, and they're owed
  another if and only if the last that they were delivered has another deadline, or lacks the tender's
  cancellation. A decline leaves every other notice as it was, in the same place in line.
- **Who is owed a notice,** among those who haven't declined. A newcomer is owed the whole latest version if
  they match, and otherwise nothing. After a full letter is delivered, a supplier is owed a notice if and
  only if the tender has changed since that letter. After a refusal or a short letter, they're owed the
  whole tender, even if it no longer matches.
- **Short letters.** One can only begin after a refusal of the latest version, for a supplier whose last
  delivered letter had another status or deadline. The work doesn't count as done while anyone is left with
  a wrong status or deadline, unless their short letter was refused too, or they've declined the tender
  and only lack its reopening. What a short letter says, and that it's short however long the tender is,
  are only tested.
- **500s.** A 500 only counts as a refusal if the letter isn't short, and the supplier's last delivered letter
  has another status or deadline than the latest version. Telling a 500 from other replies, and counting five
  in a row, are only tested.
- **Nobody is left out.** Every notice that's owed is waiting its turn, under way, delayed for a retry, or set
  aside because the latest version was refused. The work only counts as done once the feed has ended, and all
  who match or were ever told have been delivered the current terms, apart from those refusals and those
  who have declined. Only a 2xx reply counts as a delivery. That the worker goes on until then, that a notice
  that's under way or delayed gets its call, and that a refused one is tried again on a live feed, are only
  tested.
- **Versions.** A supplier's next notice is never of an older version than their last, and a notice
  that's under way isn't replaced until it's delivered or refused. The order of arrival also depends on
  the service's keys.
- **Only what changed.** A letter names the right supplier, tender and version. The list of fields for a
  whole notice has them all, and the list for a later one has just those that changed. That the letter's
  text shows those fields, with the right values, and says if the tender is still canceled, is only tested.
- **Urgency.** Of the notices that are waiting, the one with the nearest deadline is chosen, and among equal
  deadlines, the first in line. News of a changed deadline goes by the earlier of the old and the new.
  Tenders whose deadlines have all passed go last, even if the clock has been put back. There are two
  exceptions. Addresses that are giving way after 429s or 503s go behind the others. And after a retry fails,
  unless that holds back all calls, the next is the first of those that haven't failed, if one is waiting.
  Which addresses give way and when a retry rejoins those waiting are only tested, and so are the order after
  an outage and the share of calls that failing letters take.
- **Who hears first.** Suppliers who become owed a tender together line up by how long it is since each was
  first on any tender, with those who were told before ahead of newcomers. That includes those whom a
  request picks. Whoever is first goes behind each of the others, but only until that one has been first
  somewhere too. So someone with few tenders can be first on all of them. Calls overlap, so letters may
  arrive in another order.
- **The pace.** No period has more calls allowed than the rate, and a hold stops every call that
  hasn't been allowed yet. Each one that's allowed is made at most once. That the rate comes from `--rate`
  and `--per`, and a hold from `Retry-After`, is only tested. So are the rate across restarts, and the rate
  that the service sees when every call takes as long to reach it.
- **Saving.** A new version, a new decline, the start of a notice and its outcome only take effect once
  they're written to the journal, which is the log in the `--data` folder. The journal is on disk before a
  notice's call, and before a receipt is printed. A letter's key is the hash of its body. That interests
  are written to the journal is only tested.

These things are checked as it runs:
- Each line of the feed is checked against the rules above.
- A journal that's damaged, or whose entries can't have followed one another, stops the worker. But if the
  last run was killed, a journal that has since lost its end, as in an incomplete copy, opens without those
  entries.
- It panics if an index lists an interest that isn't saved or a tender that isn't open, if a request would
  be saved twice, or if a call ends that never began.

The tests also cover what no proof is about:
- They check signals, exit codes, how retry delays grow, and what's done for each reply other than 2xx.
- They check that no notice is lost, doubled or out of order. The scenes in src/scenes/ run the whole program
  under simulated kills, power cuts, a failing disk, and lost or late replies, and compare it with plain models
  across restarts.
- Scripts run the built program. test/large.py compares it with a plain scan of 20,000 interests, kills it, and
  gives it very long fields. test/large_requests.py times requests and declines, and test/small_limits.py
  measures the time and memory of a request with a small `limit`.

`stet prove --thorough` checks the proofs, and `stet test --thorough --scripts` runs the tests.

## The mail service

Each notice is a POST to `MAIL_URL`, with `MAIL_TOKEN` as a bearer token and an `Idempotency-Key`.
**The service must deliver only once for each key,** and never refuse a repeat of a letter that it may
yet deliver. The JSON body has `to`, `subject`, `text`, `tender`, `version` and `kind`, which is
`whole`, `amendment`, `deadline_change`, `cancellation` or `reopening`.

An `amendment` or `deadline_change` of a canceled version has the subject heading "Change to canceled tender",
and unless it's short, ends with "The tender is still canceled."

## Retries, refusals and pauses

| Reply | What the worker does |
|-|-|
| 2xx | Counts the notice as delivered |
| 429, 503, or no connection | Holds back all of this run's calls for the `Retry-After` time, or 5 s, and tries again |
| 400, 403, 413, 422 | Reports it as refused, may send a short letter, and tries the whole tender later |
| 3xx, 401, 404, 405, or a bad certificate | Stops, and keeps every notice for the next run |
| Anything else, or none in 30 s | Tries that notice again, after a delay that grows from 1 s to 5 minutes |

After a refusal, the whole tender is tried at its next version or the next run. While the feed is open, it's
also tried a minute after the refusal, and twice as long after each further refusal of that version. A run
whose feed has ended doesn't wait for those tries, though it finishes one that has begun.

When a notice of the latest version is refused, a **short letter** follows in the same run, if the last
letter that the supplier was delivered left them with another status or deadline. It has only those two
fields, and no title in its subject. Its kind is `cancellation` or `reopening` if the status differs, and
otherwise `deadline_change`. It's paced, ranked and retried like any notice, and the refused one still
counts as refused. After a decline, the whole tender or a short letter only follows a refusal if the supplier
was told of the tender, and still lacks its cancellation or its deadline.

From a letter's fifth 500 in a row in one run, **a 500 counts as a refusal,** if the last letter of that
tender that the supplier was delivered has another status or deadline than the latest version. That doesn't
apply to a short letter, or if none was delivered.

No letter is given up. But after a retry fails, unless that holds back all calls, the next notice is one that
hasn't failed, if any is waiting, even if its deadline is later.

A letter is **paused** if it's answered with 429 or 503. So that one address can't hold up the rest, two
rules come before deadlines:
- While the last two calls to end were both paused, the next notice is for an address that hasn't been
  paused since the last delivery, if any has one waiting.
- An address that's paused twice, with deliveries in between but none to it, goes behind other addresses
  for five minutes, or until one of its letters is delivered.

A 403 refuses just that letter, so a token that gets 403 shows as every letter being refused, with exit
code 1. A 404 stops the worker, even if it's only for one recipient.

## Limits

- **The mail service has to keep to the interface above.** If it ignores keys, a call that timed out can
  be delivered twice, or after a later one. So can a first try whose retry it has refused. A key is the
  hash of the letter's body, so no release may reword a letter that has begun.
- **The service mustn't answer 500 five times in a row to a letter that it has delivered, or may yet
  deliver,** since that can count as a refusal. If it does, the supplier can get that version again in other
  letters, or after a later one.
- **A letter that always fails in another way blocks later news of its tender.** After a timeout, a closed
  connection or a status such as 502, it may yet arrive, so it's retried and nothing can overtake it. The
  service has to answer a letter that it will never take with a refusal, such as 413, or else with 500.
- **A letter that always gets 500 can keep its run from ending.** If it holds back no status or deadline, it's
  retried for ever like any other. That includes the full letter that's tried once its short letter has been
  delivered, whether in the next run or later on a live feed.
- **Only a 2xx counts as telling a supplier.** If the service delivers a letter, its reply is lost, and it
  then refuses the retry, short letters go by the letter before that one, and the supplier may miss one.
  The whole tender is still tried, unless they decline it. Then all their letters go by the one before,
  so if that was their first, they get no more.
- **Calls are spaced by when they start.** If a new connection takes 200 ms, the service can see 12 in a
  second at `--rate 10`. If its limit is strict, add that time to `--per`.
- **Paused addresses can still slow everyone's mail,** since a pause usually holds back all calls. Each costs
  about three pauses before it goes behind, and more every five minutes, or whenever nothing else is waiting. So
  dozens of them, or one with a `Retry-After` of minutes, can take most of the time. And if every address with
  a notice waiting has been paused since the last delivery, as after a long outage, they go by deadline. One
  that's still paused, with 20 letters, can then hold up the rest for about 20 minutes. It can also do so
  while other letters fail between its pauses, and none is delivered.
- **An address whose calls hang can take all the senders,** since each such call keeps one for 30 s. If it's
  owed many letters, everyone else's mail is slowed.
- **A restart clears holds, pauses and all delays,** so it calls a service that asked to be left alone.
- **Case isn't ignored for Turkish İ, or for Greek capitals that drop an accent.** The region `tr/istanbul`
  doesn't match `tr/İstanbul`, and `οδός` doesn't exclude "ΟΔΟΣ".
- **An exclusion can hide a tender that it has nothing to do with,** and the supplier isn't told. `.NET` excludes
  "Prices are net of VAT". A phrase is found across a full stop, so `heavy plant` excludes "The soil is heavy.
  Plant 40 trees."
- **A word inside a run of unspaced script,** such as Japanese, isn't found.
- **No tender is forgotten,** since a cancellation can come long after the deadline. So the journal, the
  memory and the time to start all grow with the notices sent. `match` also remembers every tender, and
  whom it has listed. Both remember every decline.
- **Mail waits while a request is worked out,** which takes about two seconds for a million picks.

## Changing releases

A newer release opens an older one's data folder, and a letter that had begun keeps the wording that it had.
An older release can't open the folder once it holds something that the release doesn't have. That can be:
- a catch-up request that has been saved,
- a decline that has been saved,
- a short letter that has begun, or
- a letter that has begun with the heading "Change to canceled tender".

## Size

On four cores, with 20,000 interests, it matches 8,000 or more short tenders a second. That's for tenders of
about 60 words, and interests that mostly name a few categories and regions and exclude up to two words, as in
test/large.py. Long tenders and many exclusions are far slower. Checking 100 tenders of 20 KB against 20,000
interests with 20 exclusions each takes about seven seconds.

Nothing is forgotten, so allow about 150 bytes of disk and 500 bytes of memory for each notice. With a million
notices waiting, it starts in about two seconds.

With 100,000 interests and 10,000 open tenders of 100 matches each, a request for everyone takes about
two seconds, and 1,000 requests that share the same picks between them take about five. With 20,000
suppliers who each match thousands of tenders, a request with `"limit":1` takes under a second.

A million declines take about four seconds to save.
