// Follows each notice that's owed through one run. Apart from its ledger, this is rebuilt at each
// start. A notice is always in one of three states:
// - Waiting. It's in the lineup, until `take_next` chooses it.
// - Taken. It's with a sender, or after a failed call, delayed in `retries` until it waits again.
// - Resting. It was refused, and `refusals` says when it waits again.
import ./dossier { Notice, Outcome }
import ./interest { Supplier }
import ./ledger { Errand, Ledger }
import ./letter { Letter }
import ./lineup { Lineup }
import ./mail { Failure }
import ./refusals { Refusals, Stage }
import ./request { Pick, Request, is_picked }
import ./retries { Retries }
import ./tender { Tender }
import ./timetable { Due }

const errors_for_refusal = 5

pub type Outbox {
  pub readonly ledger: Ledger,
  pub readonly lineup: Lineup,
  pub readonly taken: Set<Errand> = Set(),
  pub readonly retries: Retries = Retries.new(),
  pub readonly refusals: Refusals = Refusals.new(),
}
  // Every notice that's owed is in the lineup, unless it's taken or resting.
  claim every errand: Errand {
    if @ledger.turns.has(errand)
        and not @taken.has(errand)
        and not @refusals.is_at(errand, :resting) {
      @lineup.lists(@ledger, @retries, errand)
    }
  }
  // None is set aside unless it's owed and the latest version was refused, nor while a short notice
  // is called for.
  claim every errand: Errand {
    if @refusals.is_set_aside(errand) {
      @ledger.turns.has(errand)
        and @ledger.was_refused(errand)
        and @ledger.short_notice(errand) is none
    }
  }
  claim every errand: Errand {
    if @refusals.is_at(errand, :shortened) { @ledger.short_notice(errand) is not none }
  }
  claim every method except [retry_later, pass_time, release_retries] {
    identical(@retries.delayed, old @retries.delayed)
  }
  claim every method except [publish, decline, catch_up, begin, finish] {
    identical(@ledger, old @ledger)
  }
  claim every method except [take_next, finish, pass_time, release_retries] {
    identical(@taken, old @taken)
  }
  // Only a notice's own calls change whether it has failed.
  claim every method except [retry_later, finish] { @retries.has_same_failures(old @retries) }
  claim every method except [take_next, retry_later] {
    @lineup.is_turn_of_first_try == old @lineup.is_turn_of_first_try
  }

// Says that the errand is owed, and that nothing keeps it from being sent.
pub spec fn Outbox.is_waiting(self, errand: Errand) -> Bool {
  @ledger.turns.has(errand) and not @taken.has(errand) and not @refusals.is_at(errand, :resting)
}

// Says that the first errand may be chosen while the other waits.
pub spec fn Outbox.prefers(self, first: Errand, other: Errand, now: Moment) -> Bool {
  @lineup.prefers(@ledger, @retries, first, other, now)
}

pub fn Outbox.new(take ledger: Ledger, now: Moment) -> Outbox {
  claim identical(result.ledger, old ledger)
    and result.taken.is_empty()
    and result.refusals.stages.is_empty()

  lineup = Lineup.new(ledger, now)
  Outbox { ledger, lineup }
}

pub fn Outbox.publish(edit self, tender: Tender, matches: [Supplier], now: Moment) {
  claim @ledger.records(old @ledger, tender, matches)

  // It lifts the refusals of this tender, and no others.
  claim every errand: Errand {
    was = (old @refusals).stages.get(errand)
    @refusals.stages.get(errand) == was
      or (errand.tender == tender.id and @refusals.is_at(errand, :lifted))
  }

  claim every errand: Errand {
    if errand.tender == tender.id {
      not @refusals.is_set_aside(errand) and not @refusals.is_at(errand, :shortened)
    }
  }

  // allow(slow-guard): for a newer version, the check is one comparison.
  owed = @ledger.publish(tender, matches)

  // Someone who has declined may be owed nothing now, even after a refusal.
  dossier = @ledger.dossiers[tender.id]
  decliners = dossier.declined.keys().filter(supplier => dossier.contacts.has(supplier))
  @refusals.lift_all(decliners.map(supplier => Errand { tender: tender.id, supplier }))
  @refusals.lift_all(owed)
  @lineup.add_all(@ledger, @retries, owed, now)
}

pub fn Outbox.decline(edit self, errand: Errand) {
  claim @ledger.records_decline(old @ledger, errand)

  // No other notice is held back or brought back because of it.
  claim every other: Errand {
    other == errand or @is_waiting(other) == (old self).is_waiting(other)
  }

  @ledger.decline(errand)
  if not @ledger.turns.has(errand) { @refusals.lift(errand) }
}

pub fn Outbox.catch_up(edit self, request: Request, picks: [Pick], now: Moment) {
  proved require @ledger.can_catch_up(request, picks)
  claim @ledger.records_request(old @ledger, request) and @ledger.records_picks(old @ledger, picks)

  // No refused notice is tried again because of it.
  claim identical(@refusals, old @refusals)

  @ledger.catch_up(request, picks)
  for at, pick in picks {
    invariant every other: Errand {
      if is_picked(picks[..at], other.tender, other.supplier) or (old self).is_waiting(other) {
        @lineup.lists(@ledger, @retries, other)
      }
    }

    for done, supplier in pick.suppliers {
      invariant every other: Errand {
        if is_picked(picks[..at], other.tender, other.supplier)
            or (other.tender == pick.tender and pick.suppliers[..done].has(other.supplier))
            or (old self).is_waiting(other) {
          @lineup.lists(@ledger, @retries, other)
        }
      }

      @lineup.add(@ledger, @retries, Errand { tender: pick.tender, supplier }, now)
    }
  }
}

// Returns true if all that's owed has been delivered or set aside.
pub fn Outbox.is_idle(self) -> Bool {
  claim result == every errand, _ in @ledger.turns { @refusals.is_set_aside(errand) }

  // Only owed errands are set aside, so it's enough to count them.
  spec set_aside = @refusals.stages.keys().filter(errand => @refusals.is_set_aside(errand))
  proof pigeonhole(set_aside, errand => errand, @ledger.turns.keys())
  prove if every errand, _ in @ledger.turns { @refusals.is_set_aside(errand) } {
    @ledger.turns.size <= set_aside.size
  } by {
    pigeonhole(@ledger.turns.keys(), errand => errand, set_aside)
  }

  @ledger.turns.size == @refusals.set_aside_count
}

// Once it's idle, everyone who matches a tender or was ever told of it has been delivered its
// current terms, unless they've declined it or the mail service refused their notice of the latest
// version.
pub proof fn nobody_is_left_behind(outbox: Outbox, errand: Errand) {
  require outbox.is_idle()

  claim if outbox.ledger.dossiers.get(errand.tender) is some(dossier)
      and (dossier.matches.has(errand.supplier) or dossier.contacts.has(errand.supplier))
      and not outbox.ledger.has_declined(errand)
      and not outbox.ledger.was_refused(errand) {
    dossier.contacts.get(errand.supplier) is some(last)
      and last.is_complete()
      and dossier.versions[last.notice.at].has_same_terms(dossier.latest())
  }
}

// Once it's idle, the last letter that anyone was delivered has the tender's current status and
// deadline, unless the mail service refused even the short letter of the latest version. Someone
// who has declined it may have missed a reopening, but nothing else.
pub proof fn nobody_is_misled(outbox: Outbox, errand: Errand) {
  require outbox.is_idle()

  claim if outbox.ledger.dossiers.get(errand.tender) is some(dossier)
      and dossier.contacts.get(errand.supplier) is some(last)
      and last.told is some(at) {
    latest = dossier.latest()
    is_spared_reopening = outbox.ledger.has_declined(errand) and latest.status is :open
    ((dossier.versions[at].status == latest.status or is_spared_reopening)
        and dossier.versions[at].deadline == latest.deadline)
      or (last.notice.is_short
        and last.outcome == :refused
        and last.notice.at == dossier.versions.size - 1)
  }
}

// If this is false, `take_next` would return none.
pub fn Outbox.may_have_next(self) -> Bool {
  claim every errand: Errand { result or not @is_waiting(errand) }

  not @lineup.is_empty()
}

// Returns the errand that's next, which stays taken until `finish` or its retry.
pub fn Outbox.take_next(edit self, now: Moment) -> Errand? {
  claim if result is some(first) { (old self).is_waiting(first) }
  claim every other: Errand {
    if (old self).is_waiting(other) and result != other {
      result is some(first) and (old self).prefers(first, other, now)
    }
  }

  claim every errand: Errand {
    @taken.has(errand) == ((old @taken).has(errand) or result == errand)
  }

  // Being chosen lifts a recalled notice's refusal, and changes no other stage.
  claim every errand: Errand {
    @refusals.stages.get(errand)
      == if result == errand and (old @refusals).is_at(errand, :recalled) {
        Stage.lifted
      } else {
        (old @refusals).stages.get(errand)
      }
  }

  claim @lineup.is_turn_of_first_try == (old @lineup.is_turn_of_first_try and result is none)

  chosen =
    try @lineup.take_next(@ledger, @retries, now, errand => is_free(errand, @taken, @refusals))
  if @refusals.is_at(chosen, :recalled) { @refusals.lift(chosen) }
  @taken.add(chosen)
  chosen
}

fn is_free(errand: Errand, taken: Set<Errand>, refusals: Refusals) -> Bool {
  not taken.has(errand) and not refusals.is_at(errand, :resting)
}

// Returns the notice to send for an errand that `take_next` has just returned.
pub fn Outbox.next_notice(self, errand: Errand) -> Notice {
  proved require @ledger.turns.has(errand)

  is_short = @refusals.is_at(errand, :shortened)
  notice = if is_short { @ledger.short_notice(errand) } else { @ledger.owed_notice(errand) }
  notice else panic("take_next only returns an errand that's owed")
}

pub fn Outbox.begin(edit self, errand: Errand, notice: Notice) -> Letter {
  proved require @ledger.turns.has(errand) and not @refusals.is_set_aside(errand)

  // It's the notice that's next, and the letter is the one for that notice.
  proved require notice
    == if @refusals.is_at(errand, :shortened) {
      @ledger.short_notice(errand)
    } else {
      @ledger.owed_notice(errand)
    }

  claim @ledger.has_begun(errand, notice) and @ledger.changes_only_contact(old @ledger, errand)
  claim result == letter.write(@ledger.dossiers[errand.tender], errand.supplier, notice)
  claim identical(@refusals, old @refusals)

  @ledger.begin(errand, notice)
  letter.write(@ledger.dossiers[errand.tender], errand.supplier, notice)
}

pub fn Outbox.finish(
  edit self,
  errand: Errand,
  outcome: Outcome,
  ended: MonotonicTime,
  now: Moment,
) {
  claim @ledger.contact(errand)?.outcome == outcome
  claim @ledger.changes_only_contact(old @ledger, errand)
  claim every other: Errand {
    @taken.has(other) == ((old @taken).has(other) and other != errand)
  }

  claim every other: Errand {
    @retries.has_failed(other) == ((old @retries).has_failed(other) and other != errand)
  }

  // A short notice that's called for is next. After one that an earlier run began, or one of an
  // older version, the whole tender has yet to be tried.
  spec is_left_over = (old @ledger).contact(errand)?.notice.is_short == true
    and not (old @refusals).is_at(errand, :shortened)
  claim @refusals.is_at(errand, :shortened) == (@ledger.short_notice(errand) is not none)
  claim @refusals.is_set_aside(errand)
    == (@ledger.turns.has(errand)
      and @ledger.was_refused(errand)
      and not @refusals.is_at(errand, :shortened)
      and not is_left_over)

  // If it's set aside, it has a time to be recalled, and isn't tried before then.
  claim if @refusals.is_set_aside(errand) { @refusals.awaits_recall(errand) }

  @ledger.finish(errand, outcome)
  @taken.swap_remove(errand)
  @retries.note_outcome(errand)
  @lineup.note_outcome(errand, outcome)
  @refusals.note_outcome(@ledger, errand, outcome, ended)
  if not @refusals.is_set_aside(errand) { @lineup.add(@ledger, @retries, errand, now) }
}

// The errand stays taken until its delay is over. Returns the delay.
pub fn Outbox.retry_later(
  edit self,
  errand: Errand,
  failure: Failure,
  now: MonotonicTime,
) -> Duration {
  require @taken.has(errand)
  claim 1s <= result <= 5m
  claim every other: Errand {
    @retries.has_failed(other) == ((old @retries).has_failed(other) or other == errand)
  }

  claim @lineup.is_turn_of_first_try
    == (old @lineup.is_turn_of_first_try
      or ((old @retries).has_failed(errand) and failure.hold <= 0s))
  claim is_permutation(
    @retries.delayed.items(),
    (old @retries).delayed.items() + [Due { at: now + result, errand }],
  )

  @lineup.note_failure(errand, failure, is_retry: @retries.has_failed(errand), now: now)
  @retries.delay(errand, failure, now)
}

// Returns whether the 500 that the errand's letter has just had counts as a refusal. If none did, a
// letter that always gets 500 would keep the supplier from a cancellation or a new deadline.
pub fn Outbox.takes_500_as_refusal(self, errand: Errand) -> Bool {
  spec versions = @ledger.dossiers[errand.tender].versions
  spec latest = versions[versions.size - 1]
  claim result
    == (@retries.errors_so_far(errand) + 1 >= 5
      and @ledger.contact(errand) is some(contact)
      and not contact.notice.is_short
      and contact.told is some(at)
      and (versions[at].status != latest.status or versions[at].deadline != latest.deadline))

  dossier = @ledger.dossiers[errand.tender]
  @retries.errors_with_new_500(errand) >= errors_for_refusal
    and not dossier.contacts[errand.supplier].notice.is_short
    and dossier.is_misled(errand.supplier)
}

pub fn Outbox.next_retry(self) -> MonotonicTime? {
  claim every retry in @retries.delayed.items() { result is some(first) and first <= retry.at }
  claim if result is some(first) {
    any retry in @retries.delayed.items() { retry.at == first }
  }

  @retries.delayed.next_time()
}

// Lets back the addresses whose time behind is up, and the retries that are due, unless it's the
// turn of others.
pub fn Outbox.pass_time(edit self, until: MonotonicTime, now: Moment) {
  claim identical(@refusals, old @refusals)

  @lineup.expire_pauses(until)
  is_turn_of_others = @lineup.keeps_retries_out(@ledger, @retries, until, now, errand => {
    is_free(errand, @taken, @refusals)
  })

  if not is_turn_of_others { @release_retries(until, now) }
}

// Puts the errands whose delays have ended back in their places.
pub fn Outbox.release_retries(edit self, until: MonotonicTime, now: Moment) {
  claim every retry: Due {
    @retries.delayed.items().has(retry)
      == ((old @retries).delayed.items().has(retry) and retry.at > until)
  }

  claim every errand: Errand {
    @taken.has(errand)
      == ((old @taken).has(errand) and not any retry in (old @retries).delayed.items() {
        retry.errand == errand and retry.at <= until
      })
  }

  due = @retries.take_due(until)
  for errand in due { @taken.swap_remove(errand) }
  @lineup.add_all(@ledger, @retries, due, now)
}

pub fn Outbox.next_recall(self) -> MonotonicTime? {
  claim every due in @refusals.wait_ends.items() { result is some(first) and first <= due.at }

  @refusals.wait_ends.next_time()
}

// Lets the refused notices whose waits have ended be chosen again, as they would in the next run.
pub fn Outbox.recall(edit self, until: MonotonicTime, now: Moment) {
  claim every errand: Errand {
    @refusals.is_set_aside(errand) == (old @refusals).is_set_aside(errand)
  }

  @lineup.add_all(@ledger, @retries, @refusals.recall(until), now)
}

// Leaves the recalled notices that haven't been chosen to the next run.
pub fn Outbox.cancel_recalls(edit self) {
  claim every errand: Errand {
    not @refusals.is_at(errand, :recalled)
      and @refusals.is_set_aside(errand) == (old @refusals).is_set_aside(errand)
  }

  @refusals.cancel_recalls()
}
