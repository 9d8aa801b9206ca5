// Chooses the next notice to send. Apart from its ledger, this is rebuilt at each start.
import ./agenda { Agenda }
import ./dossier { Outcome }
import ./interest { Supplier }
import ./ledger { Errand, Ledger }
import ./letter { Letter }
import ./tender { Tender }

const first_retry_delay = 1s
const max_retry_delay = 5m

data Retry { at: MonotonicTime, errand: Errand }

fn is_sooner(a: Retry, b: Retry) -> Bool { a.at < b.at }

pub type Outbox {
  pub readonly ledger: Ledger,
  agenda: Agenda,
  // The errands that are with a sender, or in `retries`.
  held: Set<Errand> = Set(),
  retries: Heap<Retry> = Heap(),
  retry_delays: Map<Errand, Duration> = Map(),
  // These were refused, and wait for another version of their tender or for the next run.
  pub readonly set_aside: Set<Errand> = Set(),
}

pub fn Outbox.new(take ledger: Ledger, now: Moment) -> Outbox {
  agenda = Agenda.new(ledger, now)
  Outbox { ledger, agenda }
}

pub fn Outbox.publish(edit self, tender: Tender, matches: [Supplier], now: Moment) {
  // allow(slow-guard): for a newer version, the check is one comparison.
  for errand in @ledger.publish(tender, matches) {
    @set_aside.swap_remove(errand)
    @agenda.add(@ledger, errand, now)
  }
}

// Returns true if all that's owed has been delivered or set aside.
pub fn Outbox.is_idle(self) -> Bool { @ledger.turns.size == @set_aside.size }

// If this is false, `take_next` would return none.
pub fn Outbox.may_have_next(self) -> Bool { not @agenda.is_empty() }

// Returns the most urgent errand, and holds it until `finish` or its retry.
pub fn Outbox.take_next(edit self, now: Moment) -> Errand? {
  while @agenda.take_first(@ledger, now) is some(errand) {
    if not @set_aside.has(errand) and @held.add(errand) { return errand }
  }

  none
}

// Call this with what `take_next` has just returned.
pub fn Outbox.begin(edit self, errand: Errand) -> Letter {
  notice = @ledger.begin(errand) else panic("take_next only returns an errand that's owed")
  letter.write(@ledger.dossiers[errand.tender], errand.supplier, notice)
}

pub fn Outbox.finish(edit self, errand: Errand, outcome: Outcome, now: Moment) {
  @ledger.finish(errand, outcome)
  @held.swap_remove(errand)
  _ = @retry_delays.swap_remove(errand)

  dossier = @ledger.dossiers[errand.tender]
  was_latest = dossier.contacts[errand.supplier].notice.at == dossier.versions.size - 1
  if outcome is :refused and was_latest {
    @set_aside.add(errand)
  } else {
    @agenda.add(@ledger, errand, now)
  }
}

// Holds an errand for longer after each failure, so that it can't crowd out the others. It's never
// given up. Returns the delay.
pub fn Outbox.retry_later(edit self, errand: Errand, now: MonotonicTime) -> Duration {
  delay = @retry_delays.get(errand) else first_retry_delay
  @retry_delays[errand] = min(delay * 2, max_retry_delay)
  @retries.push(Retry { at: now + delay, errand }, is_sooner)
  delay
}

pub fn Outbox.next_retry(self) -> MonotonicTime? { @retries.peek()?.at }

// Puts the errands whose delays have ended back in their places.
pub fn Outbox.release_retries(edit self, until: MonotonicTime, now: Moment) {
  while @next_retry() is some(at) and at <= until {
    retry = @retries.pop(is_sooner) else panic("there's a next retry")
    @held.swap_remove(retry.errand)
    @agenda.add(@ledger, retry.errand, now)
  }
}
