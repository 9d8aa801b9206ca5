// The state that the worker's tasks share.
//
// No other task runs during a method, so each one writes its entry to the journal and makes the
// same change in memory, and a replay sees the changes in the order that they were made.
import error
import tasks
import ./catalog { Catalog }
import ./decline { Decline }
import ./dossier { Arrival, Outcome }
import ./index { Index }
import ./journal
import ./ledger { Errand, Ledger }
import ./letter { Letter }
import ./mail { Failure }
import ./matching { Matched }
import ./outbox { Outbox }
import ./pace { Pace }
import ./picking
import ./request { Novelty, Request }

pub data Job { errand: Errand, letter: Letter, is_short: Bool }

// What the dispatcher should do. It can stop waiting early when `changed` is woken.
pub type Advice = take_job | wait(Duration) | stop

pub const changed = tasks.Notify.new()

pub shared port Desk = State {
  publish,
  match_count,
  decline,
  compare_request,
  catch_up,
  end_feed,
  advise,
  take_job,
  try_call,
  time_to_next_call,
  takes_500_as_refusal,
  finish,
  retry_later,
  refused_count,
}

pub type State {
  outbox: Outbox,
  catalog: Catalog,
  pace: Pace,
  free_senders: Int,
  has_feed_ended: Bool = false,
}
  // A request sees the latest version of every tender in the ledger, and no other.
  claim every id: Text {
    @catalog.latest(id) == @outbox.ledger.dossiers.get(id)?.latest()
  }
  // These five are the changes that the journal records, and the ledger has no others.
  claim every method except [publish, decline, catch_up, take_job, finish] {
    identical(@outbox.ledger, old @outbox.ledger)
  }
  // A refused notice is only tried again while the feed is open.
  claim every errand: Errand {
    not (@has_feed_ended and @outbox.refusals.is_at(errand, :recalled))
  }
  claim every method except [end_feed] { @has_feed_ended == old @has_feed_ended }
  // An errand that's with a sender is never let go by accident, and so given to a second one.
  claim every method except [advise, take_job, finish] {
    identical(@outbox.taken, old @outbox.taken)
  }
  // The turn that a failed retry leaves to a first try lasts until a notice is chosen.
  claim every method except [take_job, retry_later] {
    @outbox.lineup.is_turn_of_first_try == old @outbox.lineup.is_turn_of_first_try
  }
  // The pace is never started afresh, which would forget its calls.
  claim every method {
    @pace.gap == old @pace.gap and (old @pace.calls).is_prefix_of(@pace.calls)
  }

pub fn State.new(take ledger: Ledger, pace: Pace, senders: Int) -> State {
  claim not result.has_feed_ended and identical(result.outbox.ledger, old ledger)

  var catalog = Catalog.new()
  for _, dossier in ledger.dossiers { catalog.put(dossier.latest()) }
  State { outbox: Outbox.new(ledger, Clock.now()), catalog, pace, free_senders: senders }
}

// Does nothing unless the version is newer than any so far.
pub fn State.publish(edit self, matched: Matched) -> Arrival fails error.Error {
  claim if succeeds { result == (old @outbox.ledger).compare(matched.tender) }
  claim before journal.write(entry) { entry == :change(:published(matched)) }
  claim if succeeds and result is :newer {
    journal.write.calls.size == 1
      and journal.write returned _
      and @outbox.ledger.records(old @outbox.ledger, matched.tender, matched.suppliers)
  } else {
    not journal.write returned _ and identical(self, old self)
  }

  arrival = @outbox.ledger.compare(matched.tender)
  if arrival is :newer {
    journal.write(:change(:published(matched)))
    @outbox.publish(matched.tender, matched.suppliers, Clock.now())
    @catalog.put(matched.tender)
    changed.wake_all()
  }

  arrival
}

// Returns how many match a tender that has just been published, apart from those who have declined.
pub fn State.match_count(self, id: Str) -> Int { @outbox.ledger.dossiers[id].matches.size }

// Does nothing if the supplier has already declined the tender.
pub fn State.decline(edit self, decline: Decline) fails error.Error {
  spec is_new = not (old @outbox.ledger).has_declined(Errand.of(decline))
  claim before journal.write(entry) { entry == :change(:declined(decline)) }
  claim if succeeds and is_new {
    journal.write.calls.size == 1
      and journal.write returned _
      and @outbox.ledger.records_decline(old @outbox.ledger, Errand.of(decline))
  } else {
    not journal.write returned _ and identical(self, old self)
  }

  errand = Errand.of(decline)
  if @outbox.ledger.has_declined(errand) { return }
  journal.write(:change(:declined(decline)))
  @outbox.decline(errand)
}

pub fn State.compare_request(self, request: Request) -> Novelty {
  request.compare(@outbox.ledger.requests)
}

// Saves a new request with its picks, and returns how many letters they come to.
pub fn State.catch_up(edit self, request: Request, index: Index) -> Int fails error.Error {
  require not @outbox.ledger.requests.has(request.id)

  // What's saved is what checking each interest against each tender finds, for those who neither
  // have had a letter of it nor are owed one, and haven't declined it.
  claim before journal.write(entry) {
    entry is :caught_up(saved, picks)
      and saved == request
      and last Clock.now returned now
      and picking.are_first_missed(picks, request.limit, old @catalog, (tender, supplier) => {
        picking.is_wanted(request, index, now, tender, supplier)
          and not (old @outbox.ledger).has_letter(Errand { tender: tender.id, supplier })
          and not (old @outbox.ledger).has_declined(Errand { tender: tender.id, supplier })
      })
  }

  // The ledger takes just what's saved, which is one entry or nothing.
  claim journal.write.calls.size <= 1
  claim if succeeds {
    @outbox.ledger.records_request(old @outbox.ledger, request)
      and any journal.write(entry) returned _ {
        entry is :caught_up(_, picks)
          and @outbox.ledger.records_picks(old @outbox.ledger, picks)
          and result == picks.sum(pick => pick.suppliers.size)
      }
  } else {
    not journal.write returned _ and identical(@outbox, old @outbox)
  }

  started = Clock.monotonic()
  now = Clock.now()
  dossiers = @outbox.ledger.dossiers
  picks = picking.pick(request, index, edit @catalog, now, (id, to) => {
    dossiers[id].rules_out_pick(to)
  })

  journal.write(:caught_up(request, picks))
  @outbox.catch_up(request, picks, now)

  // A large request keeps the senders from running for seconds. A call that had been allowed but
  // not yet made then goes late, so the next one has to as well.
  @pace.hold(@pace.next_call + (Clock.monotonic() - started))
  changed.wake_all()
  picks.sum(pick => pick.suppliers.size)
}

pub fn State.end_feed(edit self) {
  @has_feed_ended = true
  @outbox.cancel_recalls()
  changed.wake_all()
}

// A job isn't taken until `lead` before its call can start, since a more urgent one may yet arrive.
pub fn State.advise(edit self, lead: Duration) -> Advice {
  claim (result is :stop) == (@has_feed_ended and @outbox.is_idle())

  // While a notice waits and a sender is free, only the pace holds it back.
  claim every errand: Errand {
    if @outbox.is_waiting(errand) and @free_senders > 0 and result is :wait(time) {
      any Clock.monotonic returned now { time == @pace.next_call - now - lead }
    }
  }

  // It doesn't sleep through a retry.
  claim if result is :wait(time) and @free_senders > 0 and @outbox.next_retry() is some(at) {
    any Clock.monotonic returned now { time <= at - now or time == @pace.next_call - now - lead }
  }

  // Nor through a recall, while the feed is open.
  claim if result is :wait(time)
      and @free_senders > 0
      and not @has_feed_ended
      and @outbox.next_recall() is some(at) {
    any Clock.monotonic returned now { time <= at - now or time == @pace.next_call - now - lead }
  }

  now = Clock.monotonic()
  @outbox.pass_time(now, Clock.now())
  if not @has_feed_ended { @outbox.recall(now, Clock.now()) }

  if @has_feed_ended and @outbox.is_idle() { return :stop }
  if @free_senders == 0 { return :wait(forever) }
  if not @outbox.may_have_next() {
    next_recall = if @has_feed_ended { none } else { @outbox.next_recall() }
    return :wait(min(time_until(@outbox.next_retry(), now), time_until(next_recall, now)))
  }

  delay = @pace.next_call - now - lead
  if delay > 0s { :wait(delay) } else { :take_job }
}

fn time_until(time: MonotonicTime?, now: MonotonicTime) -> Duration {
  time.map(at => at - now) else forever
}

// The job has to end in `finish` or `retry_later`.
pub fn State.take_job(edit self) -> Job? fails error.Error {
  claim journal.write.calls.size <= 1
  claim if succeeds and result is some(job) {
    (old @outbox).is_waiting(job.errand)
      and job.letter.to == job.errand.supplier
      and @outbox.ledger.is_sending(job.errand)
      and @outbox.ledger.changes_only_contact(old @outbox.ledger, job.errand)
  } else {
    identical(@outbox.ledger, old @outbox.ledger)
  }

  // The letter is the one for the notice that the ledger has as under way.
  claim if succeeds and result is some(job) {
    @outbox.ledger.contact(job.errand) is some(contact)
      and job.is_short == contact.notice.is_short
      and job.letter
        == letter.write(@outbox.ledger.dossiers[job.errand.tender], job.letter.to, contact.notice)
  }

  claim every other: Errand {
    if succeeds and (old @outbox).is_waiting(other) {
      result is some(job)
        and any Clock.now returned now {
          job.errand == other or (old @outbox).prefers(job.errand, other, now)
        }
    }
  }

  // No notice starts without a record.
  claim if succeeds and result is some(job) and not (old @outbox.ledger).is_sending(job.errand) {
    any journal.write(entry) returned _ {
      if @outbox.ledger.contact(job.errand)?.notice.says_still_canceled == true {
        entry == :began_still_canceled(job.errand, job.is_short)
      } else {
        entry == if job.is_short { :began_short(job.errand) } else { :began(job.errand) }
      }
    }
  }

  errand = try @outbox.take_next(Clock.now())
  notice = @outbox.next_notice(errand)
  if not @outbox.ledger.is_sending(errand) {
    journal.write(journal.Entry.for_beginning(errand, notice))
  }

  @free_senders -= 1
  Job { errand, letter: @outbox.begin(errand, notice), is_short: notice.is_short }
}

pub fn State.try_call(edit self) -> Bool {
  claim if result {
    any Clock.monotonic returned now { @pace.calls == old @pace.calls + [now] }
  }

  @pace.try_call(Clock.monotonic())
}

pub fn State.time_to_next_call(self) -> Duration { @pace.next_call - Clock.monotonic() }

pub fn State.takes_500_as_refusal(self, errand: Errand) -> Bool {
  @outbox.takes_500_as_refusal(errand)
}

pub fn State.finish(edit self, errand: Errand, outcome: Outcome) fails error.Error {
  claim before journal.write(entry) { entry == :finished(errand, outcome) }
  claim if succeeds {
    journal.write.calls.size == 1
      and journal.write returned _
      and @outbox.ledger.contact(errand)?.outcome == outcome
      and @outbox.ledger.changes_only_contact(old @outbox.ledger, errand)
  } else {
    identical(self, old self)
  }

  journal.write(:finished(errand, outcome))
  @outbox.finish(errand, outcome, Clock.monotonic(), Clock.now())
  @free_senders += 1
  changed.wake_all()
}

// Returns the least time before this errand's next try.
pub fn State.retry_later(edit self, errand: Errand, failure: Failure) -> Duration {
  claim any Clock.monotonic returned now { @pace.next_call >= now + failure.hold }
  claim if (old @outbox).retries.has_failed(errand) and failure.hold == 0s {
    @outbox.lineup.is_turn_of_first_try
  }

  now = Clock.monotonic()
  @pace.hold(now + failure.hold)
  @free_senders += 1
  changed.wake_all()
  max(@outbox.retry_later(errand, failure, now), failure.hold)
}

pub fn State.refused_count(self) -> Int { @outbox.refusals.stages.size }
