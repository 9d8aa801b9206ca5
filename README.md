# Tender interest matching

`tenders` matches each public tender against suppliers' saved interests, and mails those who match.
When a tender is amended, newcomers get all of it, and everyone who was told before gets only what
changed, even if it no longer matches them. Tenders are matched on all cores while notices go out at
the mail service's pace, with near deadlines first and a different supplier first each time.

## Try it

Build it with `stet release -o out/tenders`, and keep the files in out/ together.

    out/tenders match < examples/feed.jsonl    # only prints who matches

    python3 examples/mail_service.py 8025 &    # a stand-in that prints each letter
    export MAIL_URL=http://127.0.0.1:8025 MAIL_TOKEN=anything
    out/tenders run --data data < examples/feed.jsonl
    out/tenders run --data data < examples/amendments.jsonl
    kill %1

`run` goes on until its input has ended and all notices are sent, so for a live feed, keep a pipe
open. `--rate 10 --per 1s` is the mail service's limit and `--senders 8` the most calls at once.
Those are the defaults.

Everything is kept in the `--data` folder, so after a signal or a crash, the next run carries on.
A line such as `"T-1" version 1: saved, with 2 matching` means that the feed up to that tender is on
disk. Send the feed again from there, or from any earlier point: versions already saved are skipped.

| Exit code | Meaning |
|-|-|
| 0 | All was sent |
| 1 | The rest was sent, but some lines were rejected or notices refused |
| 2 | A wrong option or setting |
| 3 | It had to stop: the disk failed, the folder is in use, or the service's address or token is wrong |

## The feed

Each line is a JSON object, whose `type` is one of these. A line with an unknown field or a bad value
is reported and skipped.

| `type` | Required | Optional |
|-|-|-|
| `interest` | `supplier` (a mail address), `name` | `categories`, `regions`, `min_value`, `max_value`, `excluded_words` |
| `remove_interest` | `supplier`, `name` | |
| `tender` | `id`, `version` (from 1), `title`, `deadline` (RFC 3339) | `status` (`open` or `canceled`), `description`, `categories`, `regions`, `value` |

An interest replaces any with the same supplier and name. An amendment or a cancellation is the whole
tender again with a higher `version`. A lower one that arrives late is skipped, and one that reuses a
saved version's number for other terms is rejected.

An interest matches an open tender if all of these hold. Case is ignored.
- One of the tender's categories is one of the interest's or is nested in it, as `works/roads` is in
  `works`. The same goes for regions. An interest that names none accepts any.
- The value is in the range, including its ends, or the tender gives none. Values are in one
  currency, with up to two decimal places.
- No excluded word or phrase is in the title or the description. Only whole words count.

## The mail service

Each notice is a POST to `MAIL_URL`, with `MAIL_TOKEN` as a bearer token and an `Idempotency-Key`.
**The service must deliver only once for each key.** The JSON body has `to`, `subject`, `text`,
`tender`, `version` and `kind`, which is `whole`, `amendment`, `deadline_change`, `cancellation` or
`reopening`.

| Reply | What the worker does |
|-|-|
| 2xx | Counts the notice as delivered |
| 429, 503, or no connection | Pauses all calls for the `Retry-After` time, or 5 s, and tries again |
| 400, 413, 422 | Reports it as refused, and tries again at the tender's next version or the next run |
| 3xx, 401, 403, 404, 405, or a bad certificate | Stops, and keeps every notice for the next run |
| Anything else, or none in 30 s | Tries that notice again, after a delay that grows from 1 s to 5 minutes |

## What's proved, and what's tested

Proved:
- The index finds exactly the suppliers that checking every saved interest would. The rule for whether
  one interest matches is only tested.
- Someone who hasn't been contacted is owed the whole latest version if they're among its matches, and
  otherwise nothing. After a delivery, the next notice starts from the version that was delivered.
- Someone who has been contacted is owed a notice until one has been delivered with the tender's
  current status and deadline, and every notice that's owed has a turn in the ledger. That the queue
  then sends it is only tested.
- A supplier's next notice is never of an older version than their last, and a notice that's under
  way isn't replaced before it has an outcome. The order of arrival also depends on the service's keys.
- The fields chosen for a change notice include a changed status or deadline, and there's at least one
  if anything changed. The wording is only tested.
- Of the suppliers who line up together, the first is one who has waited longest to be first. That
  their notices go in that order is only tested.
- The task that picks a notice syncs the journal, and then waits for the pace, before it lets the
  notice go. What the journal holds is only tested.

Only tested:
- The order by deadline, the rate that the service sees, retries, signals and reading the feed.
- That no notice is lost, doubled or out of order, with the whole program simulated under kills, power
  cuts, a failing disk, and lost or late replies (src/scenes.tests).
- The built program against a plain scan of 20,000 interests, with a kill (test/large.py).

## Size

On four cores, with 20,000 interests, it matches about 8,000 tenders a second. Nothing is forgotten,
so allow about 150 bytes of disk and 500 bytes of memory for each notice. With a million notices
waiting, it starts in about two seconds.
