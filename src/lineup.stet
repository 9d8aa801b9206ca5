// Decides whose turn is next among the notices that are waiting.
//
// They go by urgency, but three rules keep failing letters from holding up the rest:
// - An address that keeps being paused gives way to others, as pauses.stet says.
// - After a retry fails with no hold, a first try goes next, even if it's less urgent.
// - After a retry fails or is passed over, others that are waiting go before any more come back
//   from their delays.
import ./agenda { Agenda }
import ./dossier { Outcome }
import ./ledger { Errand, Ledger }
import ./mail { Failure }
import ./pauses { Pauses, Tier }
import ./retries { Retries }

pub type Lineup {
  // One agenda is for the notices that haven't failed, and one for those that have.
  first_tries: Agenda,
  later_tries: Agenda,
  pauses: Pauses = Pauses.new(),
  // Whether a retry has failed, with no hold, since a notice was last chosen.
  pub readonly is_turn_of_first_try: Bool = false,
  // Whether the last choice put a first try ahead of a more urgent retry.
  has_passed_over: Bool = false,
  // Whether the last call to end was a retry that failed, with a hold or without.
  has_retry_failed: Bool = false,
}
  claim every method except [take_next, note_failure] {
    @is_turn_of_first_try == old @is_turn_of_first_try
  }

// Says that the errand is owed, and is on the agenda that it belongs on.
pub spec fn Lineup.lists(self, ledger: Ledger, retries: Retries, errand: Errand) -> Bool {
  (if retries.has_failed(errand) { @later_tries } else { @first_tries }).lists(ledger, errand)
}

// Says that the first errand may be chosen while the other waits: it's ahead by tier and urgency,
// or it has the turn that a failed retry left to a notice that hasn't failed.
pub spec fn Lineup.prefers(
  self,
  ledger: Ledger,
  retries: Retries,
  first: Errand,
  other: Errand,
  now: Moment,
) -> Bool {
  if @is_turn_of_first_try and retries.has_failed(first) != retries.has_failed(other) {
    retries.has_failed(other)
  } else {
    agenda.goes_before(ledger, @pauses, first, other, now)
  }
}

// Starts with all that the ledger owes, as first tries.
pub fn Lineup.new(ledger: Ledger, now: Moment) -> Lineup {
  Lineup { first_tries: Agenda.new(ledger, now), later_tries: Agenda.new(Ledger.new(), now) }
}

// Does nothing if the errand isn't owed.
pub fn Lineup.add(edit self, ledger: Ledger, retries: Retries, errand: Errand, now: Moment) {
  claim @lists(ledger, retries, errand) == ledger.turns.has(errand)
  claim every other: Errand {
    if (old self).lists(ledger, retries, other) { @lists(ledger, retries, other) }
  }

  edit agenda = if retries.has_failed(errand) { @later_tries } else { @first_tries }
  agenda.add(ledger, errand, now)
}

pub fn Lineup.add_all(edit self, ledger: Ledger, retries: Retries, errands: [Errand], now: Moment) {
  claim every errand: Errand {
    if (old self).lists(ledger, retries, errand)
        or (errands.has(errand) and ledger.turns.has(errand)) {
      @lists(ledger, retries, errand)
    }
  }

  for errand in errands { @add(ledger, retries, errand, now) }
}

// It may be false when nothing is waiting.
pub fn Lineup.is_empty(self) -> Bool { @first_tries.is_empty() and @later_tries.is_empty() }

// Removes and returns the errand that's next, of those that are free to go.
pub fn Lineup.take_next(
  edit self,
  ledger: Ledger,
  retries: Retries,
  now: Moment,
  is_free: fn(Errand) -> Bool,
) -> Errand? {
  claim if result is some(first) { ledger.turns.has(first) and is_free(first) }
  claim every other: Errand {
    if (old self).lists(ledger, retries, other) and is_free(other) and result != other {
      @lists(ledger, retries, other)
        and result is some(first)
        and (old self).prefers(ledger, retries, first, other, now)
    }
  }

  claim @is_turn_of_first_try == (old @is_turn_of_first_try and result is none)

  first_try = @first_tries.take_first(ledger, @pauses, now, errand => {
    is_free(errand) and not retries.has_failed(errand)
  })

  retry = @later_tries.take_first(ledger, @pauses, now, errand => {
    is_free(errand) and retries.has_failed(errand)
  })

  var chosen = try (first_try else retry)
  @has_passed_over = false
  if first_try is some(untried) and retry is some(failed) {
    is_retry_ahead = is_ahead(ledger, @pauses, failed, untried, now)
    if is_retry_ahead and not @is_turn_of_first_try {
      chosen = failed
      @first_tries.add(ledger, untried, now)
    } else {
      @has_passed_over = is_retry_ahead
      @later_tries.add(ledger, failed, now)
    }
  }

  @is_turn_of_first_try = false
  chosen
}

fn is_ahead(ledger: Ledger, pauses: Pauses, errand: Errand, other: Errand, now: Moment) -> Bool {
  (some(rank), some(other_rank)) = (ledger.rank(errand, now), ledger.rank(other, now)) else {
    panic("an agenda only returns an errand that's owed")
  }

  (pauses.tier(errand.supplier), rank) < (pauses.tier(other.supplier), other_rank)
}

// Returns whether the retries whose delays are over have to stay out for now.
//
// At a low rate, every delay is over by the next call, so one failing letter could take the place
// of all the other retries, including one that has just been passed over. But they aren't kept out
// if nothing is waiting, or if all that's waiting would give way to one of them.
pub fn Lineup.keeps_retries_out(
  edit self,
  ledger: Ledger,
  retries: Retries,
  until: MonotonicTime,
  now: Moment,
  is_free: fn(Errand) -> Bool,
) -> Bool {
  claim every errand: Errand {
    if (old self).lists(ledger, retries, errand) and is_free(errand) {
      @lists(ledger, retries, errand)
    }
  }

  if not (@has_retry_failed or @has_passed_over) { return false }
  first_try = @first_tries.first_tier(ledger, @pauses, now, is_free)
  retry = @later_tries.first_tier(ledger, @pauses, now, is_free)
  tier = [first_try, retry].filter_map(found => found).min() else return false
  tier == Tier {} or retries.delayed.all_due(until, errand => tier <= @pauses.tier(errand.supplier))
}

pub fn Lineup.note_outcome(edit self, errand: Errand, outcome: Outcome) {
  @has_retry_failed = false
  match outcome {
    :delivered => @pauses.note_delivery(errand.supplier)
    :refused => @pauses.note_other_ending()
  }
}

// `is_retry` is whether the errand's notice had failed before.
pub fn Lineup.note_failure(
  edit self,
  errand: Errand,
  failure: Failure,
  is_retry: Bool,
  now: MonotonicTime,
) {
  claim @is_turn_of_first_try == (old @is_turn_of_first_try or (is_retry and failure.hold <= 0s))

  @has_retry_failed = is_retry
  if is_retry and not failure.holds_all_calls() { @is_turn_of_first_try = true }
  match failure.cause {
    :paused => @pauses.note_pause(errand.supplier, now)
    :error_500 | :other => @pauses.note_other_ending()
  }
}

pub fn Lineup.expire_pauses(edit self, now: MonotonicTime) { @pauses.expire(now) }
