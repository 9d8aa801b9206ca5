# Notes

## Rules that must always hold
1. I hear of a tender if one of my saved interests matches it and I haven't declined it, and never
   otherwise. The matches are exactly those that checking every saved interest would find, apart from
   those who have declined.
2. Once I've been told of a tender, I'm sent its cancellation or its new deadline, even if it no
   longer matches my interests or I've declined it, and however long its title or description, if the
   service takes the short letter. On a live feed that needs no restart, even if the service refuses it
   for a while.
3. I never get an older version of a tender after a newer one, short letters included.
4. My first notice of a tender has all of it, as it stands. A later one has only what has changed
   since the last that I got.
5. A crash, a restart, an upgrade or a failure of the mail service neither loses my notice nor sends it
   twice.
6. The mail service isn't called faster than its limit, and notices with near deadlines go first. But
   an address that keeps getting 429 or 503 gives way to others, by README.md's two rules. And above all
   that, after a retry fails, unless that holds back all calls, the next notice is one that hasn't failed,
   if any is waiting. No letter is given up.
7. The same supplier doesn't always hear first.
8. A catch-up request picks exactly what checking each of my interests against each tender would find,
   among the open tenders that I have no letter of and haven't declined. Rules 2 to 7 hold for its
   letters too.
9. A request takes effect once, whole or not at all, however often the feed is sent again or the worker
   crashes.
10. If I decline a tender before my first letter of it has begun, I never hear of it. If I decline it
    later, no letter of it begins unless rule 2 calls for one. It never costs anyone else a letter, or me
    a letter of another tender.

## Other rules that a user would notice

### Interests and words
- A change to my interests applies from the next version of a tender on. Removing one doesn't withdraw a
  notice that's waiting, or stop news of a tender that I've been told of.
- A word is a run of letters and digits, with their accents. Anything else that can be seen ends it, and so
  does a zero-width space. Other invisible characters, such as a soft hyphen, are ignored. Only the ASCII `+`
  and `#` count as signs, and they end a word, so `c++17` is `c++` and then `17`.
- An exclusion that was saved before `+` and `#` counted has lost its signs, until its interest is sent again.
- Addresses are compared and sent in lower case, and categories and regions are shown in lower case.

### Notices
- A supplier gets one notice of a tender, however many of their interests match.
- Amendments that arrive before a supplier's turn are merged into one notice. If they cancel each other out,
  none is sent. Someone who stops matching before their first notice begins gets nothing, and so has no
  letter, and a request can pick it for them. `match` has listed them, so there it can't.
- A higher version with the status `open` reopens a canceled tender.
- A letter has begun once it's chosen, about 20 ms before its call. If a hold then comes, it still goes first
  afterward. A decline doesn't stop its retries, even after a restart.
- A cancellation or a new deadline after a decline has all that has changed since the supplier's last letter.
  If the tender is open, a full one says that they declined it, in place of saying that it no longer matches.

### Requests
- A `limit` only counts what that request picks, and keeps no later version from those who then match.
- A field that's `null` counts as left out, so `"supplier":null` is for every supplier. Ids are compared
  exactly, and an invalid line doesn't use up its id.

### Order and pace
- The deadline that a supplier knows is the last that they were delivered, even after a refusal. Whether a
  deadline has passed goes by this machine's clock at the time that a notice is chosen.
- Among equal deadlines, the notice that was owed first goes first, so a request's picks go behind those who
  were already waiting. A refused notice keeps its turn, both for its short letter and for its next try.
- First notices, including a request's, have one rotation, and later notices have another. Being the only
  one to hear doesn't use up a turn.
- Calls are 5% further apart than the rate needs, and the first waits for one such gap. The time that a
  request takes to work out doesn't count toward a gap or a hold.

### Failed calls
- A notice has failed once any call for it in this run has ended in neither a delivery nor a refusal. It then
  has a delay of its own, from 1 s, even if all calls are held back. In such an outage, the delay only grows if
  other letters were delivered or refused in between. So near deadlines still go first afterward, though
  calls that start before the first reply may go ahead of them.
- When a retry fails, no more notices come back from their delays until a call has ended in some other way.
  Nor do they just after a first try has gone ahead of a more urgent retry. But they do come back if nothing
  else is waiting, or if all that's waiting would give way to one of them.
- A 429 or 503 is a pause even with a `Retry-After` of 0, which holds back no call, and a failed connection
  isn't a pause. A `Retry-After` of more than a day counts as a day.
- Where README.md's two rules for paused addresses disagree, the first wins. The five minutes count from the
  second pause, and only start again if there's another delivery and then another pause.

### Refusals
- After a refusal, it isn't certain what the supplier knows. So as an exception to rule 4, their next full
  letter has the whole tender, even if it's canceled, and they can get one version short and later whole.
- If a new version or a restart comes before a short letter has begun, the whole tender is tried first.
- The wait after a refusal counts from the full letter's, and a short letter's refusal doesn't lengthen it.
  When it's over, the notice counts as one that hasn't failed.
- `notices refused` counts a supplier and tender once, in the run that met the refusal, even if the short
  letter was refused too or they then declined. It doesn't count them once a full letter has been delivered.
- A letter's count of 500s starts afresh when one of its calls ends in any other way, or after a refusal.
  Other letters' replies don't affect it.
