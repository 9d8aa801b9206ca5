# Notes

## Open questions
- **Is a broad tender of interest to a narrow supplier?** Today nesting works one way. An interest in
  `uk` matches a tender in `uk/wales`, but an interest in `uk/wales` doesn't match a tender that says
  only `uk`.
- **Which mail service is it?** The spec names none, so the worker calls a small HTTP interface, which
  README.md gives. Rules 3 and 5 need the service to honor an idempotency key: without one, a call
  that timed out could be delivered twice, or after a later one.
- **When may a tender be forgotten?** Today never, since a cancellation can come long after the
  deadline. So the journal, the memory and the time to start all grow with the notices sent.

## Rules that must always hold
1. I hear of a tender if one of my saved interests matches it, and never otherwise. The matches are
   exactly those that checking every saved interest would find.
2. Once I've been told of a tender, I'm sent its cancellation or its new deadline, even if it no
   longer matches my interests.
3. I never get an older version of a tender after a newer one.
4. My first notice of a tender has all of it, as it stands. A later one has only what has changed
   since the last that I got.
5. A crash, a restart or a failure of the mail service neither loses my notice nor sends it twice.
6. The mail service isn't called faster than its limit, and notices with near deadlines go first.
7. The same supplier doesn't always hear first.
