// Chooses the next notice to send. Apart from its ledger, this is rebuilt at each start.
import ./agenda { Agenda }
import ./dossier { Outcome }
import ./interest { Supplier }
import ./ledger { Errand, Ledger }
import ./letter { Letter }
import ./mail { Failure }
import ./pauses { Pauses, Tier }
import ./request { Pick, Request, is_picked }
import ./tender { Tender }

const first_retry_delay = 1s
const max_retry_delay = 5m
const first_refusal_delay = 1m
const errors_for_refusal = 5

data Retry { at: MonotonicTime, errand: Errand }

fn is_sooner(a: Retry, b: Retry) -> Bool { a.at < b.at }

// A full letter's refusal, and the wait that follows it. `at` is its version's position.
data Refusal { at: Size, delay: Duration, until: MonotonicTime }

pub type Outbox {
  pub readonly ledger: Ledger,
  // One agenda is for the notices that haven't failed, and one for those that have.
  first_tries: Agenda,
  later_tries: Agenda,
  // The errands that are with a sender, or in `retries`.
  pub readonly taken: Set<Errand> = Set(),
  retries: Heap<Retry> = Heap(),
  // The latest delay of each errand whose notice has had a failed call.
  retry_delays: Map<Errand, Duration> = Map(),
  // How many 500s in a row each errand's letter has had, up to its latest call.
  errors_in_a_row: Map<Errand, Int> = Map(),
  // These failed with a hold, and no call has had an outcome since, so the service may be down.
  in_outage: Set<Errand> = Set(),
  pauses: Pauses = Pauses.new(),
  // These were refused in this run, and have a short notice waiting or under way.
  pub readonly shortened: Set<Errand> = Set(),
  // These were refused. They wait for a recall, another version of their tender or the next run,
  // and don't keep this run from ending.
  pub readonly set_aside: Set<Errand> = Set(),
  // The latest refusal of each errand that hasn't had a full letter since.
  refusals: Map<Errand, Refusal> = Map(),
  // When to recall those that are set aside. Some entries are left over from earlier versions.
  recalls: Heap<Retry> = Heap(),
  // These have had their wait, and may be chosen even though they're set aside.
  pub readonly recalled: Set<Errand> = Set(),
  // These were refused in this run, and haven't had a full letter since. After a decline they may
  // be owed none, and so not be set aside.
  pub readonly refused: Set<Errand> = Set(),
  // Whether a retry has failed again, with no hold, since a notice was last chosen.
  pub readonly is_turn_of_first_try: Bool = false,
  // Whether the last choice put a first try ahead of a more urgent retry.
  pub readonly has_passed_over: Bool = false,
}
  // Every notice that's owed is on its agenda, taken, or set aside and not yet recalled.
  claim every errand: Errand {
    if @ledger.turns.has(errand)
        and not @taken.has(errand)
        and (not @set_aside.has(errand) or @recalled.has(errand)) {
      (if @retry_delays.has(errand) { @later_tries } else { @first_tries }).lists(@ledger, errand)
    }
  }
  // None is set aside unless it's owed and the latest version was refused, nor while a short notice
  // is called for.
  claim every errand in @set_aside { @ledger.turns.has(errand) }
  claim every errand in @set_aside {
    @ledger.was_refused(errand) and @ledger.short_notice(errand) is none
  }
  claim every errand in @shortened { @ledger.short_notice(errand) is not none }
  claim is_heap(@retries.items(), is_sooner) and is_heap(@recalls.items(), is_sooner)
  claim every _, delay in @retry_delays { first_retry_delay <= delay <= max_retry_delay }
  claim every method except [retry_later, release_retries] { identical(@retries, old @retries) }
  claim every method except [publish, decline, catch_up, begin, finish] {
    identical(@ledger, old @ledger)
  }
  claim every method except [take_next, finish, release_retries] { identical(@taken, old @taken) }
  // Only a notice's own calls change whether it has failed.
  claim every method except [retry_later, finish] { identical(@retry_delays, old @retry_delays) }
  claim every method except [take_next, retry_later] {
    @is_turn_of_first_try == old @is_turn_of_first_try
  }

// Says that the errand is owed, and that nothing keeps it from being sent.
pub spec fn Outbox.is_waiting(self, errand: Errand) -> Bool {
  @ledger.turns.has(errand)
    and not @taken.has(errand)
    and (not @set_aside.has(errand) or @recalled.has(errand))
}

// Says that the first errand may be chosen while the other waits: it's ahead by tier and urgency,
// or it has the turn that a failed retry left to a notice that hasn't failed.
pub spec fn Outbox.prefers(self, first: Errand, other: Errand, now: Moment) -> Bool {
  if @is_turn_of_first_try and @has_failed(first) != @has_failed(other) {
    @has_failed(other)
  } else {
    agenda.goes_before(@ledger, @pauses, first, other, now)
  }
}

pub fn Outbox.new(take ledger: Ledger, now: Moment) -> Outbox {
  claim identical(result.ledger, old ledger)
    and result.taken.is_empty()
    and result.shortened.is_empty()
    and result.set_aside.is_empty()

  first_tries = Agenda.new(ledger, now)
  Outbox { ledger, first_tries, later_tries: Agenda.new(Ledger.new(), now) }
}

pub fn Outbox.publish(edit self, tender: Tender, matches: [Supplier], now: Moment) {
  claim @ledger.records(old @ledger, tender, matches)
  claim every errand: Errand {
    @set_aside.has(errand) == ((old @set_aside).has(errand) and errand.tender != tender.id)
  }

  claim every errand: Errand {
    @shortened.has(errand) == ((old @shortened).has(errand) and errand.tender != tender.id)
  }

  // allow(slow-guard): for a newer version, the check is one comparison.
  owed = @ledger.publish(tender, matches)

  // Someone who has declined may be owed nothing now, even after a refusal.
  dossier = @ledger.dossiers[tender.id]
  decliners = dossier.declined.keys().filter(supplier => dossier.contacts.has(supplier))
  remove_errands(edit @set_aside, tender.id, decliners)
  remove_errands(edit @shortened, tender.id, decliners)

  spec set_aside = @set_aside
  spec shortened = @shortened
  prove every errand in @set_aside { errand.tender != tender.id or owed.has(errand) }
  prove every errand in @shortened { errand.tender != tender.id or owed.has(errand) }
  for at, errand in owed {
    invariant every other: Errand {
      @set_aside.has(other) == (set_aside.has(other) and not owed[..at].has(other))
    }

    invariant every other: Errand {
      @shortened.has(other) == (shortened.has(other) and not owed[..at].has(other))
    }

    invariant every other: Errand {
      if owed[..at].has(other) or (other.tender != tender.id and (old self).is_waiting(other)) {
        (if @retry_delays.has(other) { @later_tries } else { @first_tries }).lists(@ledger, other)
      }
    }

    @set_aside.swap_remove(errand)
    @shortened.swap_remove(errand)
    edit agenda = if @retry_delays.has(errand) { @later_tries } else { @first_tries }
    agenda.add(@ledger, errand, now)
  }
}

fn remove_errands(edit errands: Set<Errand>, tender: Str, suppliers: [Supplier]) {
  claim every errand: Errand {
    errands.has(errand)
      == ((old errands).has(errand)
        and not (errand.tender == tender and suppliers.has(errand.supplier)))
  }

  for supplier in suppliers { errands.swap_remove(Errand { tender, supplier }) }
}

pub fn Outbox.decline(edit self, errand: Errand) {
  claim @ledger.records_decline(old @ledger, errand)

  // No other notice is held back or brought back because of it.
  claim every other: Errand {
    other == errand or @is_waiting(other) == (old self).is_waiting(other)
  }

  @ledger.decline(errand)
  if not @ledger.turns.has(errand) {
    @set_aside.swap_remove(errand)
    @shortened.swap_remove(errand)
  }
}

pub fn Outbox.catch_up(edit self, request: Request, picks: [Pick], now: Moment) {
  proved require @ledger.can_catch_up(request, picks)
  claim @ledger.records_request(old @ledger, request) and @ledger.records_picks(old @ledger, picks)

  // No refused notice is tried again because of it.
  claim identical(@set_aside, old @set_aside) and identical(@shortened, old @shortened)

  @ledger.catch_up(request, picks)
  for at, pick in picks {
    invariant every other: Errand {
      if is_picked(picks[..at], other.tender, other.supplier) or (old self).is_waiting(other) {
        (if @retry_delays.has(other) { @later_tries } else { @first_tries }).lists(@ledger, other)
      }
    }

    for done, supplier in pick.suppliers {
      invariant every other: Errand {
        if is_picked(picks[..at], other.tender, other.supplier)
            or (other.tender == pick.tender and pick.suppliers[..done].has(other.supplier))
            or (old self).is_waiting(other) {
          (if @retry_delays.has(other) { @later_tries } else { @first_tries }).lists(@ledger, other)
        }
      }

      errand = Errand { tender: pick.tender, supplier }
      edit agenda = if @retry_delays.has(errand) { @later_tries } else { @first_tries }
      agenda.add(@ledger, errand, now)
    }
  }
}

// Returns true if all that's owed has been delivered or set aside.
pub fn Outbox.is_idle(self) -> Bool {
  claim result == every errand, _ in @ledger.turns { @set_aside.has(errand) }

  // Only owed errands are set aside, so it's enough to count them.
  proof pigeonhole(@set_aside.keys(), errand => errand, @ledger.turns.keys())
  prove if every errand, _ in @ledger.turns { @set_aside.has(errand) } {
    @ledger.turns.size <= @set_aside.size
  } by {
    pigeonhole(@ledger.turns.keys(), errand => errand, @set_aside.keys())
  }

  @ledger.turns.size == @set_aside.size
}

// Once it's idle, everyone who matches a tender or was ever told of it has been delivered its
// current terms, unless they've declined it or the mail service refused their notice of the latest
// version.
pub proof fn nobody_is_left_behind(outbox: Outbox, errand: Errand) {
  require outbox.is_idle()

  claim if outbox.ledger.dossiers.get(errand.tender) is some(dossier)
      and (dossier.matches.has(errand.supplier) or dossier.contacts.has(errand.supplier))
      and not outbox.ledger.has_declined(errand)
      and not outbox.ledger.was_refused(errand) {
    dossier.contacts.get(errand.supplier) is some(last)
      and last.is_complete()
      and dossier.versions[last.notice.at].has_same_terms(dossier.latest())
  }
}

// Once it's idle, the last letter that anyone was delivered has the tender's current status and
// deadline, unless the mail service refused even the short letter of the latest version. Someone
// who has declined it may have missed a reopening, but nothing else.
pub proof fn nobody_is_misled(outbox: Outbox, errand: Errand) {
  require outbox.is_idle()

  claim if outbox.ledger.dossiers.get(errand.tender) is some(dossier)
      and dossier.contacts.get(errand.supplier) is some(last)
      and last.told is some(at) {
    latest = dossier.latest()
    is_spared_reopening = outbox.ledger.has_declined(errand) and latest.status is :open
    ((dossier.versions[at].status == latest.status or is_spared_reopening)
        and dossier.versions[at].deadline == latest.deadline)
      or (last.notice.is_short
        and last.outcome == :refused
        and last.notice.at == dossier.versions.size - 1)
  }
}

// If this is false, `take_next` would return none.
pub fn Outbox.may_have_next(self) -> Bool {
  claim every errand: Errand { result or not @is_waiting(errand) }

  not (@first_tries.is_empty() and @later_tries.is_empty())
}

// Returns whether a notice is waiting whose address gives way to none that has a retry due.
pub fn Outbox.has_rival_to_retries(edit self, until: MonotonicTime, now: Moment) -> Bool {
  claim identical(@recalled, old @recalled)

  first_try = @first_tries.first_tier(@ledger, @pauses, now, errand => {
    is_free(errand, @taken, @set_aside, @recalled)
  })

  retry = @later_tries.first_tier(@ledger, @pauses, now, errand => {
    is_free(errand, @taken, @set_aside, @recalled)
  })

  tier = [first_try, retry].filter_map(found => found).min() else return false
  tier == Tier {}
    or @retries.unordered()
      .all(later => later.at > until or tier <= @pauses.tier(later.errand.supplier))
}

pub fn Outbox.expire_pauses(edit self, now: MonotonicTime) { @pauses.expire(now) }

// Returns the errand that's next, which stays taken until `finish` or its retry.
pub fn Outbox.take_next(edit self, now: Moment) -> Errand? {
  claim if result is some(first) { (old self).is_waiting(first) }
  claim every other: Errand {
    if (old self).is_waiting(other) and result != other {
      result is some(first) and (old self).prefers(first, other, now)
    }
  }

  claim every errand: Errand {
    @taken.has(errand) == ((old @taken).has(errand) or result == errand)
  }

  claim every errand: Errand {
    @set_aside.has(errand) == ((old @set_aside).has(errand) and result != errand)
  }

  claim identical(@shortened, old @shortened)
  claim @is_turn_of_first_try == (old @is_turn_of_first_try and result is none)

  first_try = @first_tries.take_first(@ledger, @pauses, now, errand => {
    is_free(errand, @taken, @set_aside, @recalled) and not @retry_delays.has(errand)
  })

  retry = @later_tries.take_first(@ledger, @pauses, now, errand => {
    is_free(errand, @taken, @set_aside, @recalled) and @retry_delays.has(errand)
  })

  var chosen = try (first_try else retry)
  @has_passed_over = false
  if first_try is some(untried) and retry is some(failed) {
    is_retry_ahead = is_ahead(@ledger, @pauses, failed, untried, now)
    if is_retry_ahead and not @is_turn_of_first_try {
      chosen = failed
      @first_tries.add(@ledger, untried, now)
    } else {
      @has_passed_over = is_retry_ahead
      @later_tries.add(@ledger, failed, now)
    }
  }

  @is_turn_of_first_try = false
  @set_aside.swap_remove(chosen)
  @taken.add(chosen)
  chosen
}

fn is_free(
  errand: Errand,
  taken: Set<Errand>,
  set_aside: Set<Errand>,
  recalled: Set<Errand>,
) -> Bool {
  not taken.has(errand) and (not set_aside.has(errand) or recalled.has(errand))
}

fn is_ahead(ledger: Ledger, pauses: Pauses, errand: Errand, other: Errand, now: Moment) -> Bool {
  (some(rank), some(other_rank)) = (ledger.rank(errand, now), ledger.rank(other, now)) else {
    panic("an agenda only returns an errand that's owed")
  }

  (pauses.tier(errand.supplier), rank) < (pauses.tier(other.supplier), other_rank)
}

// Call this with what `take_next` has just returned.
pub fn Outbox.begin(edit self, errand: Errand) -> Letter {
  proved require @ledger.turns.has(errand) and not @set_aside.has(errand)
  claim @ledger.is_sending(errand) and @ledger.changes_only_contact(old @ledger, errand)

  // The letter is the one for the notice that was next, which is the one that's now under way.
  spec is_short = (old @shortened).has(errand)
  claim identical(@shortened, old @shortened)
  claim (old @ledger).dossiers[errand.tender].notice_to(errand.supplier, is_short) is some(notice)
    and @ledger.contact(errand)?.notice == notice
    and result == letter.write(@ledger.dossiers[errand.tender], errand.supplier, notice)

  notice = @ledger.begin(errand, @shortened.has(errand))
    else panic("take_next only returns an errand that's owed")
  letter.write(@ledger.dossiers[errand.tender], errand.supplier, notice)
}

pub fn Outbox.finish(
  edit self,
  errand: Errand,
  outcome: Outcome,
  ended: MonotonicTime,
  now: Moment,
) {
  claim @ledger.contact(errand)?.outcome == outcome
  claim @ledger.changes_only_contact(old @ledger, errand)
  claim every other: Errand {
    @taken.has(other) == ((old @taken).has(other) and other != errand)
  }

  claim every other: Errand {
    @has_failed(other) == ((old self).has_failed(other) and other != errand)
  }

  // A short notice that's called for is next. After one that an earlier run began, or one of an
  // older version, the whole tender has yet to be tried.
  spec is_left_over =
    (old @ledger).contact(errand)?.notice.is_short == true and not (old @shortened).has(errand)
  claim @shortened.has(errand) == (@ledger.short_notice(errand) is not none)
  claim @set_aside.has(errand)
    == (@ledger.turns.has(errand)
      and @ledger.was_refused(errand)
      and not @shortened.has(errand)
      and not is_left_over)

  // If it's set aside, it has a time to be recalled, and isn't tried before then.
  claim if @set_aside.has(errand) {
    not @recalled.has(errand)
      and @refusals.get(errand) is some(refusal)
      and @recalls.items().has(Retry { at: refusal.until, errand })
  }

  @ledger.finish(errand, outcome)
  prove every other in @shortened { other == errand or @ledger.short_notice(other) is not none }
  @taken.swap_remove(errand)
  _ = @retry_delays.swap_remove(errand)
  _ = @errors_in_a_row.swap_remove(errand)
  @recalled.swap_remove(errand)
  @in_outage.clear()
  if outcome is :delivered {
    @pauses.note_delivery(errand.supplier)
  } else {
    @pauses.note_other_ending()
  }

  dossier = @ledger.dossiers[errand.tender]
  notice = dossier.contacts[errand.supplier].notice
  if outcome is :refused {
    @refused.add(errand)
  } else if not notice.is_short {
    @refused.swap_remove(errand)
    _ = @refusals.swap_remove(errand)
  }

  if outcome is :refused and not notice.is_short {
    @refusals[errand] = Refusal.after(@refusals.get(errand), notice.at, ended)
  }

  is_refused_in_this_run = if notice.is_short {
    @shortened.swap_remove(errand)
  } else {
    outcome is :refused and notice.at == dossier.versions.size - 1
  }

  if @ledger.short_notice(errand) is not none { @shortened.add(errand) }
  if is_refused_in_this_run and not @shortened.has(errand) and @ledger.turns.has(errand) {
    @set_aside.add(errand)
    @recalls.push(Retry { at: @refusals[errand].until, errand }, is_sooner)
  } else {
    @first_tries.add(@ledger, errand, now)
  }
}

fn Refusal.after(earlier: Refusal?, at: Size, now: MonotonicTime) -> Refusal {
  delay = if earlier is some(last) and last.at == at { last.delay * 2 } else { first_refusal_delay }
  Refusal { at, delay, until: now + delay }
}

pub fn Outbox.next_recall(self) -> MonotonicTime? {
  claim every recall in @recalls.items() { result is some(first) and first <= recall.at }

  @recalls.peek()?.at
}

// Lets the refused notices whose waits have ended be chosen again, as they would in the next run.
pub fn Outbox.recall(edit self, until: MonotonicTime, now: Moment) {
  claim identical(@set_aside, old @set_aside)

  while @next_recall() is some(at) and at <= until {
    errand = (@recalls.pop(is_sooner) else panic("there's a next recall")).errand
    if @set_aside.has(errand) and @refusals[errand].until <= until {
      edit agenda = if @retry_delays.has(errand) { @later_tries } else { @first_tries }
      agenda.add(@ledger, errand, now)
      @recalled.add(errand)
    }
  }
}

// Leaves the recalled notices that haven't been chosen to the next run.
pub fn Outbox.cancel_recalls(edit self) {
  claim @recalled.is_empty() and identical(@set_aside, old @set_aside)

  @recalled.clear()
}

// Delays an errand for longer after each failure, so that it can't crowd out the others. It's never
// given up. Returns the delay.
//
// In an outage, the delay doesn't grow. If it did, the most urgent notices, which are tried most,
// would be the last to come back.
pub fn Outbox.retry_later(
  edit self,
  errand: Errand,
  failure: Failure,
  now: MonotonicTime,
) -> Duration {
  require @taken.has(errand)
  claim 1s <= result <= 5m
  claim every other: Errand {
    @has_failed(other) == ((old self).has_failed(other) or other == errand)
  }

  claim @is_turn_of_first_try
    == (old @is_turn_of_first_try or ((old self).has_failed(errand) and failure.hold <= 0s))
  claim is_permutation(
    @retries.items(),
    (old @retries).items() + [Retry { at: now + result, errand }],
  )

  if failure.cause is :paused {
    @pauses.note_pause(errand.supplier, now)
  } else {
    @pauses.note_other_ending()
  }

  @errors_in_a_row[errand] = @errors_ending_with(failure, errand)
  is_same_outage = failure.holds_all_calls() and @in_outage.has(errand)
  if failure.holds_all_calls() { @in_outage.add(errand) }
  if @has_failed(errand) and not failure.holds_all_calls() { @is_turn_of_first_try = true }

  delay = match @retry_delays.get(errand) {
    none => first_retry_delay
    some(last) if is_same_outage => last
    some(last) => min(last * 2, max_retry_delay)
  }

  @retry_delays[errand] = delay
  @retries.push(Retry { at: now + delay, errand }, is_sooner)
  delay
}

// Returns how many 500s in a row the errand's letter has had, counting a failure that's just come.
fn Outbox.errors_ending_with(self, failure: Failure, errand: Errand) -> Int {
  if failure.cause is :error_500 { (@errors_in_a_row.get(errand) else 0) + 1 } else { 0 }
}

// Returns whether a failure that has just come counts as a refusal. If none did, a letter that
// always gets 500 would keep the supplier from a cancellation or a new deadline.
pub fn Outbox.counts_as_refusal(self, errand: Errand, failure: Failure) -> Bool {
  spec versions = @ledger.dossiers[errand.tender].versions
  spec latest = versions[versions.size - 1]
  spec earlier_500s = @errors_in_a_row.get(errand) else 0
  claim result
    == (failure.cause is :error_500
      and earlier_500s >= 4
      and @ledger.contact(errand) is some(contact)
      and not contact.notice.is_short
      and contact.told is some(at)
      and (versions[at].status != latest.status or versions[at].deadline != latest.deadline))

  dossier = @ledger.dossiers[errand.tender]
  @errors_ending_with(failure, errand) >= errors_for_refusal
    and not dossier.contacts[errand.supplier].notice.is_short
    and dossier.is_misled(errand.supplier)
}

// Returns whether the errand's notice has had a failed call in this run.
pub fn Outbox.has_failed(self, errand: Errand) -> Bool { @retry_delays.has(errand) }

pub fn Outbox.next_retry(self) -> MonotonicTime? {
  claim every retry in @retries.items() { result is some(first) and first <= retry.at }
  claim if result is some(first) {
    any retry in @retries.items() { retry.at == first }
  }

  @retries.peek()?.at
}

// Puts the errands whose delays have ended back in their places.
pub fn Outbox.release_retries(edit self, until: MonotonicTime, now: Moment) {
  claim every retry: Retry {
    @retries.items().has(retry) == ((old @retries).items().has(retry) and retry.at > until)
  }

  claim every errand: Errand {
    @taken.has(errand)
      == ((old @taken).has(errand) and not any retry in (old @retries).items() {
        retry.errand == errand and retry.at <= until
      })
  }

  spec before = @retries.items()
  while @next_retry() is some(at) and at <= until {
    invariant every retry in @retries.items() { before.has(retry) }
    invariant every retry in before {
      @retries.items().has(retry) or (retry.at <= until and not @taken.has(retry.errand))
    }

    invariant every errand: Errand { not @taken.has(errand) or (old @taken).has(errand) }
    invariant every errand: Errand {
      if (old @taken).has(errand) and not @taken.has(errand) {
        any retry in before { retry.errand == errand and retry.at <= until }
      }
    }

    retry = @retries.pop(is_sooner) else panic("there's a next retry")
    @taken.swap_remove(retry.errand)
    edit agenda = if @retry_delays.has(retry.errand) { @later_tries } else { @first_tries }
    agenda.add(@ledger, retry.errand, now)
  }
}
