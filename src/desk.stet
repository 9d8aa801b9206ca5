// The state that the worker's tasks share.
//
// No other task runs during a method, so each one writes its entry to the journal and makes the
// same change in memory, and a replay sees the changes in the order that they were made.
import error
import tasks
import ./dossier { Arrival, Outcome }
import ./journal
import ./ledger { Errand, Ledger }
import ./letter { Letter }
import ./matching { Matched }
import ./outbox { Outbox }
import ./pace { Pace }

pub data Job { errand: Errand, letter: Letter }

// What the dispatcher should do. It can stop waiting early when `changed` is woken.
pub type Advice = take_job | wait(Duration) | stop

pub const changed = tasks.Notify.new()

pub shared port Desk = State {
  publish,
  end_feed,
  advise,
  take_job,
  try_call,
  time_to_next_call,
  finish,
  retry_later,
  refused_count,
}

pub type State { outbox: Outbox, pace: Pace, free_senders: Int, has_feed_ended: Bool = false }

pub fn State.new(take ledger: Ledger, pace: Pace, senders: Int) -> State {
  State { outbox: Outbox.new(ledger, Clock.now()), pace, free_senders: senders }
}

// Does nothing unless the version is newer than any so far.
pub fn State.publish(edit self, matched: Matched) -> Arrival fails error.Error {
  arrival = @outbox.ledger.compare(matched.tender)
  if arrival is :newer {
    journal.write(:change(:published(matched)))
    @outbox.publish(matched.tender, matched.suppliers, Clock.now())
    changed.wake_all()
  }

  arrival
}

pub fn State.end_feed(edit self) {
  @has_feed_ended = true
  changed.wake_all()
}

// A job isn't taken until `lead` before its call can start, since a more urgent one may yet arrive.
pub fn State.advise(edit self, lead: Duration) -> Advice {
  now = Clock.monotonic()
  @outbox.release_retries(now, Clock.now())
  if @has_feed_ended and @outbox.is_idle() { return :stop }
  if @free_senders == 0 { return :wait(forever) }
  if not @outbox.may_have_next() {
    return :wait(@outbox.next_retry().map(at => at - now) else forever)
  }

  delay = @pace.next_call - now - lead
  if delay > 0s { :wait(delay) } else { :take_job }
}

// The job has to end in `finish` or `retry_later`.
pub fn State.take_job(edit self) -> Job? fails error.Error {
  errand = try @outbox.take_next(Clock.now())
  if not @outbox.ledger.is_sending(errand) { journal.write(:began(errand)) }
  @free_senders -= 1
  Job { errand, letter: @outbox.begin(errand) }
}

pub fn State.try_call(edit self) -> Bool { @pace.try_call(Clock.monotonic()) }

pub fn State.time_to_next_call(self) -> Duration { @pace.next_call - Clock.monotonic() }

pub fn State.finish(edit self, errand: Errand, outcome: Outcome) fails error.Error {
  journal.write(:finished(errand, outcome))
  @outbox.finish(errand, outcome, Clock.now())
  @free_senders += 1
  changed.wake_all()
}

// Holds back every call for `pause`. Returns the least time before this errand's next try.
pub fn State.retry_later(edit self, errand: Errand, pause: Duration) -> Duration {
  now = Clock.monotonic()
  @pace.hold(now + pause)
  @free_senders += 1
  changed.wake_all()
  max(@outbox.retry_later(errand, now), pause)
}

pub fn State.refused_count(self) -> Int { @outbox.set_aside.size }
