// The terms that claims about the ledger are written in. None of this is built.
part of ledger

// Says that every other tender's dossier is as it was.
pub spec fn Ledger.differs_only_in(self, before: Ledger, tender: Text) -> Bool {
  every other: Text {
    other == tender or identical(@dossiers.get(other), before.dossiers.get(other))
  }
}

// The part of an errand's rank that doesn't depend on the time. `due` and `closes` are the first
// and the last of the deadlines that the supplier knows or will learn.
pub data Standing { due: Moment, closes: Moment, turn: Int }

// Returns none if the errand isn't owed.
pub spec fn Ledger.standing(self, errand: Errand) -> Standing? {
  turn = try @turns.get(errand)
  dossier = try @dossiers.get(errand.tender)
  notice = try dossier.owed_to(errand.supplier)
  sent = (try dossier.versions.get(notice.at)).deadline
  known = (try dossier.versions.get(dossier.told(errand.supplier) else notice.at)).deadline
  latest = dossier.latest().deadline
  Standing { due: min(latest, min(sent, known)), closes: max(latest, max(sent, known)), turn }
}

pub spec fn Standing.rank(self, now: Moment) -> Rank {
  Rank { is_closed: @closes < now, due: @due, turn: @turn }
}

// Says that both are owed, and that the first is open while the second has closed, or else is due
// sooner, or else has the earlier turn.
pub spec fn Ledger.goes_before(self, first: Errand, second: Errand, now: Moment) -> Bool {
  @standing(first) is some(a)
    and @standing(second) is some(b)
    and if (a.closes < now) != (b.closes < now) {
      b.closes < now
    } else {
      a.due < b.due or (a.due == b.due and a.turn < b.turn)
    }
}

// The supplier's latest notice of the tender, if they've had one.
pub spec fn Ledger.contact(self, errand: Errand) -> Contact? {
  (try @dossiers.get(errand.tender)).contacts.get(errand.supplier)
}

// Says that the supplier's letter of the tender is delivered, waiting, under way or refused.
pub spec fn Ledger.has_letter(self, errand: Errand) -> Bool {
  @turns.has(errand) or @contact(errand) is not none
}

// Says that the mail service refused this supplier's notice of the latest version. A short notice
// only ever follows such a refusal.
pub spec fn Ledger.was_refused(self, errand: Errand) -> Bool {
  @dossiers.get(errand.tender) is some(dossier)
    and dossier.contacts.get(errand.supplier) is some(contact)
    and contact.outcome is not none
    and not contact.is_complete()
    and contact.notice.at == dossier.versions.size - 1
}

// Says that just this version and these matches were added, apart from those who have declined it,
// and nobody is counted as told of it.
pub spec fn Ledger.records(self, before: Ledger, tender: Tender, matches: [Supplier]) -> Bool {
  @differs_only_in(before, tender.id)
    and @dossiers.get(tender.id) is some(now)
    and (every supplier: Supplier {
      now.matches.has(supplier)
        == (matches.has(supplier)
          and not before.has_declined(Errand { tender: tender.id, supplier }))
    })
    and if before.dossiers.get(tender.id) is some(was) {
      now.versions == was.versions + [tender] and identical(now.contacts, was.contacts)
    } else {
      now.versions == [tender] and now.contacts.is_empty()
    }
}

// Says that just these picks were added to the matches, and nobody is counted as told of them.
pub spec fn Ledger.records_picks(self, before: Ledger, picks: [Pick]) -> Bool {
  every id: Text {
    if before.dossiers.get(id) is some(was) {
      @dossiers.get(id) is some(now)
        and now.versions == was.versions
        and identical(now.contacts, was.contacts)
        and every supplier: Supplier {
          now.matches.has(supplier) == (was.matches.has(supplier) or is_picked(picks, id, supplier))
        }
    } else {
      not @dossiers.has(id)
    }
  }
}

// Says that this request was added, and that the others are as they were.
pub spec fn Ledger.records_request(self, before: Ledger, request: Request) -> Bool {
  @requests.get(request.id) == request and every other: Text {
    other == request.id or @requests.get(other) == before.requests.get(other)
  }
}

pub spec fn Ledger.has_same_declines(self, before: Ledger) -> Bool {
  every errand: Errand { @has_declined(errand) == before.has_declined(errand) }
}

// Says that this notice is under way.
pub spec fn Ledger.has_begun(self, errand: Errand, notice: Notice) -> Bool {
  @is_sending(errand) and @contact(errand)?.notice == notice
}

// Says that just this decline was added. No version has changed, nor what anyone was told, and
// every other errand is owed the same notice in the same place.
pub spec fn Ledger.records_decline(self, before: Ledger, errand: Errand) -> Bool {
  @has_declined(errand)
    and @contact(errand) == before.contact(errand)
    and (every id: Text {
      @dossiers.get(id)?.versions == before.dossiers.get(id)?.versions
    })
    and every other: Errand {
      if other != errand {
        @has_declined(other) == before.has_declined(other)
          and @contact(other) == before.contact(other)
          and @owed_notice(other) == before.owed_notice(other)
          and @short_notice(other) == before.short_notice(other)
          and @standing(other) == before.standing(other)
      }
    }
}

// Says that no version, match or decline has changed, nor what anyone was told, apart from this one
// errand.
pub spec fn Ledger.changes_only_contact(self, before: Ledger, errand: Errand) -> Bool {
  @differs_only_in(before, errand.tender)
    and (every other: Errand { other == errand or @contact(other) == before.contact(other) })
    and if @dossiers.get(errand.tender) is some(now) {
      before.dossiers.get(errand.tender) is some(was)
        and now.versions == was.versions
        and identical(now.matches, was.matches)
        and identical(now.declined, was.declined)
    } else {
      true
    }
}

spec fn Ledger.has_joined(self, before: Ledger, errand: Errand) -> Bool {
  @turns.has(errand) and not before.turns.has(errand)
}

spec fn Ledger.is_told(self, errand: Errand) -> Bool { @contact(errand) is not none }

spec fn Ledger.leads_group(self, before: Ledger, first: Errand) -> Bool {
  @has_joined(before, first) and every other: Errand {
    if @has_joined(before, other) and @is_told(other) == @is_told(first) {
      @turns[first] <= @turns[other]
    }
  }
}

// Those who were told before go ahead of newcomers, and each group lines up by its own rotation.
spec fn Ledger.lines_up_before(self, a: Errand, b: Errand) -> Bool {
  if @is_told(a) != @is_told(b) { return @is_told(a) }
  rotation = if @is_told(a) { @later_notices } else { @first_notices }
  rotation.last_round_led(a.supplier) <= rotation.last_round_led(b.supplier)
}
