// The notices that have had a failed call in this run, and when each is to be tried again. A notice
// is forgotten once it has an outcome.
import ./ledger { Errand }
import ./mail { Failure }
import ./timetable { Due, Timetable }

const first_delay = 1s
const max_delay = 5m

// What a notice's failed calls have come to so far.
data History { delay: Duration, errors_in_a_row: Int }

pub type Retries {
  histories: Map<Errand, History> = Map(),
  // These failed with a hold, and no call has had an outcome since, so the service may be down.
  in_outage: Set<Errand> = Set(),
  // Those that have yet to come back from their delays.
  pub readonly delayed: Timetable = Timetable.new(),
}
  claim every _, history in @histories { first_delay <= history.delay <= max_delay }
  claim every method except [delay, take_due] { identical(@delayed, old @delayed) }

pub fn Retries.new() -> Retries { Retries {} }

pub fn Retries.has_failed(self, errand: Errand) -> Bool { @histories.has(errand) }

// Says that the same notices have failed, with the same delays and counts.
pub spec fn Retries.has_same_failures(self, before: Retries) -> Bool {
  identical(@histories, before.histories)
}

// How many 500s in a row the errand's letter has had, up to its last failure that was noted.
pub spec fn Retries.errors_so_far(self, errand: Errand) -> Int {
  @histories.get(errand)?.errors_in_a_row else 0
}

// Returns that count with one more, for a 500 that has just come and has yet to be noted.
pub fn Retries.errors_with_new_500(self, errand: Errand) -> Int {
  (@histories.get(errand)?.errors_in_a_row else 0) + 1
}

// Delays an errand for longer after each failure, so that it can't crowd out the others. It's never
// given up. Returns the delay.
//
// In an outage, the delay doesn't grow. If it did, the most urgent notices, which are tried most,
// would be the last to come back.
pub fn Retries.delay(edit self, errand: Errand, failure: Failure, now: MonotonicTime) -> Duration {
  claim 1s <= result <= 5m
  claim every other: Errand {
    @has_failed(other) == ((old self).has_failed(other) or other == errand)
  }

  claim is_permutation(
    @delayed.items(),
    (old @delayed).items() + [Due { at: now + result, errand }],
  )

  is_same_outage = failure.holds_all_calls() and @in_outage.has(errand)
  if failure.holds_all_calls() { @in_outage.add(errand) }

  delay = match @histories.get(errand)?.delay {
    none => first_delay
    some(last) if is_same_outage => last
    some(last) => min(last * 2, max_delay)
  }

  errors_in_a_row = if failure.cause is :error_500 { @errors_with_new_500(errand) } else { 0 }
  @histories[errand] = History { delay, errors_in_a_row }
  @delayed.add(errand, now + delay)
  delay
}

// Removes and returns the errands whose delays are over.
pub fn Retries.take_due(edit self, now: MonotonicTime) -> List<Errand> {
  claim @has_same_failures(old self)

  @delayed.take_due(now)
}

// The errand's next notice starts afresh, and any outage is over.
pub fn Retries.note_outcome(edit self, errand: Errand) {
  claim every other: Errand {
    @has_failed(other) == ((old self).has_failed(other) and other != errand)
  }

  _ = @histories.swap_remove(errand)
  @in_outage.clear()
}
