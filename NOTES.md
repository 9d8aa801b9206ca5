# Notes

## Open questions
None.

## Rules that must always hold
1. I hear of a tender if one of my saved interests matches it and I haven't declined it, and never
   otherwise. The matches are exactly those that checking every saved interest would find, apart from
   those who have declined.
2. Once I've been told of a tender, I'm sent its cancellation or its new deadline, even if it no
   longer matches my interests or I've declined it, and however long its title or description, if the
   service takes the short letter. On a live feed that needs no restart, even if the service refuses it
   for a while.
3. I never get an older version of a tender after a newer one, short letters included.
4. My first notice of a tender has all of it, as it stands. A later one has only what has changed
   since the last that I got.
5. A crash, a restart, an upgrade or a failure of the mail service neither loses my notice nor sends it
   twice.
6. The mail service isn't called faster than its limit, and notices with near deadlines go first. But
   an address that keeps getting 429 or 503 gives way to others, by README.md's two rules. And above all
   that, after a retry fails again, other than by a pause, the next notice is one that hasn't failed, if
   any is waiting. No letter is given up.
7. The same supplier doesn't always hear first.
8. A catch-up request picks exactly what checking each of my interests against each tender would find,
   among the open tenders that I have no letter of and haven't declined. Rules 2 to 7 hold for its
   letters too.
9. A request takes effect once, whole or not at all, however often the feed is sent again or the worker
   crashes.
10. If I decline a tender before my first letter of it has begun, I never hear of it. If I decline it
    later, no letter of it begins unless rule 2 calls for one.
11. My declining a tender never costs anyone else a letter, or me a letter of another tender.

## Other rules that a user would notice
- A new or changed interest applies from the next tender or amendment on. Tenders that were already
  published are only matched again for a catch-up request, even by a release whose rules for matching
  differ.
- Removing an interest doesn't withdraw a notice that's waiting, even one that a request picked, or stop
  news of a tender that the supplier has been told of.
- A supplier whose first notice was dropped by an amendment before it started has no letter of that
  tender, so a request can pick it. `match` has listed them, so it doesn't.
- A request's `limit` only counts what that request picks. An amendment goes to all who then match, even
  if a request's limit had left that tender out for them.
- In a request, a field that's `null` counts as left out, so `"supplier":null` is for every supplier. Ids
  are compared exactly, and an invalid line doesn't use up its id.
- Suppliers whom a request picks for one tender share the rotation of other first notices, and go behind
  those who were already waiting for it.
- A letter has begun once it's chosen, so a decline doesn't stop its retries, even after a restart. If
  it's delivered, the supplier has been told.
- A letter that was refused is over, and tells the supplier nothing. So after a decline, a refused first
  letter isn't tried again, nor is the whole tender after a short letter, until rule 2 calls for another.
  The refusal still counts in `notices refused`, in the run that met it.
- A cancellation or a new deadline after a decline is an ordinary notice, with all that has changed since
  their last letter. If the tender is open, a full one says that they declined it, in place of saying that
  it no longer matches.
- A word is a run of letters and digits, with their accents. Anything else that can be seen ends it,
  and so does a zero-width space. Other invisible characters, such as a soft hyphen, are ignored.
- An exclusion that was saved before `+` and `#` counted has lost its signs, until its interest is sent
  again. Only those two ASCII signs count, and they end a word, so `c++17` is `c++` and then `17`.
- A supplier gets one notice of a tender, however many of their interests match.
- Amendments that arrive before a supplier's turn are merged into one notice. If they cancel each
  other out, none is sent. Someone who stops matching before their first notice starts gets nothing.
- A higher version with the status `open` reopens a canceled tender.
- After a refusal, it isn't certain what the supplier knows. So as an exception to rule 4, their next
  notice has the whole tender, and it's sent even if the tender no longer matches or is canceled,
  though a decline can stop it. A short letter may go in between, so they can get one version short, and
  later whole.
- A short letter keeps the turn of the notice that was refused. If a new version or a restart comes
  before it has begun, the whole tender is tried first. One that has begun is finished first.
- Any other end to one of a letter's calls starts its count of 500s afresh, and so does a refusal. Other
  letters' replies don't affect it.
- A supplier whose notice and short letter are both refused counts once in `notices refused`, and not at
  all once a full letter has been delivered.
- The wait after a refusal counts from the full letter's, and a short letter's refusal doesn't lengthen it.
  When it's over, the notice has its old turn, as one that hasn't failed. If the feed ends before it has
  begun, it's left to the next run.
- News of a changed deadline is ranked by the earlier of the new one and the last that was delivered,
  even after a refusal. A tender whose deadlines have all passed is still sent, but after the open ones.
- Whether a deadline has passed goes by this machine's clock at the time that a notice is chosen.
- Among equal deadlines, the notice that was owed first goes first. Of those who become owed one by
  the same version, those who were told before go ahead of newcomers.
- Suppliers line up by how long it is since each was first. First notices and later ones rotate
  separately, and being the only one to hear doesn't use up a turn.
- A notice is chosen about 20 ms before its call. If the service then asks for a pause, that notice
  still goes first afterward.
- A notice has failed once any call for it in this run has ended without an outcome, even by a pause.
- When a retry fails, no more notices come back from their delays until a call has ended in some other
  way, or nothing else is waiting. Nor do they just after a first try has gone ahead of a more urgent
  retry. So a letter that keeps failing can't take the turns of the other retries. But they do come back
  if all that's waiting would give way to one of them.
- Where README.md's two rules for paused addresses disagree, the first wins. The five minutes count from the
  second pause, and only start again if there's another delivery and then another pause.
- A failed connection pauses all calls, but doesn't count against an address. A 429 or 503 does, even with
  a `Retry-After` of 0.
- A notice that's met with a pause has a delay of its own too, from 1 s. That only grows if other
  letters were delivered or refused in between. So after such an outage near deadlines still go first,
  though calls that start before the first reply may go ahead of them.
- A `Retry-After` of more than a day counts as a day.
- Calls are 5% further apart than the rate needs, and the first waits for one such gap.
- No call is made while a request is being worked out, and that time doesn't count toward the gap between
  two calls, or toward a pause.
- Addresses are compared and sent in lower case, and categories and regions are shown in lower case.
