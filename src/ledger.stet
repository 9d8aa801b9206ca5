// Every tender's dossier, and the order of the notices that are owed. This is what outlasts a run.
import ./dossier { Arrival, Contact, Dossier, Notice, Outcome }
import ./interest { Supplier }
import ./rotation { Rotation }
import ./tender { Tender }

// The job of bringing one supplier up to date on one tender.
pub data Errand { tender: Text, supplier: Supplier }

// Errands go in the order of their ranks. No two have the same turn.
pub data Rank { is_closed: Bool, due: Moment, turn: Int }

pub Rank is Ordered

pub type Ledger {
  pub readonly dossiers: Map<Text, Dossier> = Map(),
  pub readonly turns: Map<Errand, Int> = Map(),
  next_turn: Int = 0,
  // With one rotation for both, a supplier's turns to be first might all fall on amendments.
  first_notices: Rotation = Rotation.new(),
  later_notices: Rotation = Rotation.new(),
}
  // Every notice that's owed has a turn, and no other does.
  claim every errand: Errand { @turns.has(errand) == is_owed(@dossiers, errand) }
  // No two share a turn, or one would push the other out of the outbox's queue.
  claim are_distinct_turns(@turns, @next_turn)
  // No dossier is dropped or started afresh.
  claim every method {
    every id, was in old @dossiers { @dossiers.get(id) is some(dossier) and dossier.follows(was) }
  }

spec fn is_owed(dossiers: Map<Text, Dossier>, errand: Errand) -> Bool {
  dossiers.get(errand.tender) is some(dossier) and dossier.owed_to(errand.supplier) is not none
}

spec fn are_distinct_turns(turns: Map<Errand, Int>, next_turn: Int) -> Bool {
  every errand: Errand {
    if turns.get(errand) is some(turn) {
      turn < next_turn and every other: Errand { other == errand or turns.get(other) != turn }
    }
  }
}

// Says that every other tender's dossier is as it was.
pub spec fn Ledger.differs_only_in(self, before: Ledger, tender: Text) -> Bool {
  every other: Text {
    other == tender or identical(@dossiers.get(other), before.dossiers.get(other))
  }
}

// The part of an errand's rank that doesn't depend on the time. `due` and `closes` are the first
// and the last of the deadlines that the supplier knows or will learn.
pub data Standing { due: Moment, closes: Moment, turn: Int }

// Returns none if the errand isn't owed.
pub spec fn Ledger.standing(self, errand: Errand) -> Standing? {
  turn = try @turns.get(errand)
  dossier = try @dossiers.get(errand.tender)
  notice = try dossier.owed_to(errand.supplier)
  sent = (try dossier.versions.get(notice.at)).deadline
  known = (try dossier.versions.get(notice.since else notice.at)).deadline
  latest = dossier.latest().deadline
  Standing { due: min(latest, min(sent, known)), closes: max(latest, max(sent, known)), turn }
}

pub spec fn Standing.rank(self, now: Moment) -> Rank {
  Rank { is_closed: @closes < now, due: @due, turn: @turn }
}

// Says that both are owed, and that the first is open while the second has closed, or else is due
// sooner, or else has the earlier turn.
pub spec fn Ledger.goes_before(self, first: Errand, second: Errand, now: Moment) -> Bool {
  @standing(first) is some(a)
    and @standing(second) is some(b)
    and if (a.closes < now) != (b.closes < now) {
      b.closes < now
    } else {
      a.due < b.due or (a.due == b.due and a.turn < b.turn)
    }
}

// The supplier's latest notice of the tender, if they've had one.
pub spec fn Ledger.contact(self, errand: Errand) -> Contact? {
  (try @dossiers.get(errand.tender)).contacts.get(errand.supplier)
}

// Says that the mail service refused this supplier's notice of the latest version.
pub spec fn Ledger.was_refused(self, errand: Errand) -> Bool {
  @dossiers.get(errand.tender) is some(dossier)
    and dossier.contacts.get(errand.supplier) is some(contact)
    and contact.outcome == :refused
    and contact.notice.at == dossier.versions.size - 1
}

// Says that just this version and these matches were added, and nobody is counted as told of it.
pub spec fn Ledger.records(self, before: Ledger, tender: Tender, matches: [Supplier]) -> Bool {
  @differs_only_in(before, tender.id)
    and @dossiers.get(tender.id) is some(now)
    and (every supplier: Supplier { now.matches.has(supplier) == matches.has(supplier) })
    and if before.dossiers.get(tender.id) is some(was) {
      now.versions == was.versions + [tender] and identical(now.contacts, was.contacts)
    } else {
      now.versions == [tender] and now.contacts.is_empty()
    }
}

// Says that no version or match has changed, nor what anyone was told, apart from this one errand.
pub spec fn Ledger.changes_only_contact(self, before: Ledger, errand: Errand) -> Bool {
  @differs_only_in(before, errand.tender)
    and (every other: Errand { other == errand or @contact(other) == before.contact(other) })
    and if @dossiers.get(errand.tender) is some(now) {
      before.dossiers.get(errand.tender) is some(was)
        and now.versions == was.versions
        and identical(now.matches, was.matches)
    } else {
      true
    }
}

spec fn Ledger.has_joined(self, before: Ledger, errand: Errand) -> Bool {
  @turns.has(errand) and not before.turns.has(errand)
}

spec fn Ledger.is_told(self, errand: Errand) -> Bool { @contact(errand) is not none }

spec fn Ledger.leads_group(self, before: Ledger, first: Errand) -> Bool {
  @has_joined(before, first) and every other: Errand {
    if @has_joined(before, other) and @is_told(other) == @is_told(first) {
      @turns[first] <= @turns[other]
    }
  }
}

// Those who were told before go ahead of newcomers, and each group lines up by its own rotation.
spec fn Ledger.lines_up_before(self, a: Errand, b: Errand) -> Bool {
  if @is_told(a) != @is_told(b) { return @is_told(a) }
  rotation = if @is_told(a) { @later_notices } else { @first_notices }
  rotation.last_round_led(a.supplier) <= rotation.last_round_led(b.supplier)
}

pub fn Ledger.new() -> Ledger {
  claim result.dossiers.is_empty()

  Ledger {}
}

pub fn Ledger.compare(self, tender: Tender) -> Arrival {
  claim result
    == if @dossiers.get(tender.id) is some(known) { known.compare(tender) } else { :newer }

  @dossiers.get(tender.id)?.compare(tender) else :newer
}

// Adds a newer version, and returns the errands that are now owed for its tender.
pub fn Ledger.publish(edit self, tender: Tender, matches: [Supplier]) -> List<Errand> {
  require @compare(tender) is :newer

  claim @records(old self, tender, matches)
  claim every errand: Errand {
    result.has(errand) == (errand.tender == tender.id and @turns.has(errand))
  }

  // Nobody loses their place, and those who join come after all who were waiting.
  claim every errand: Errand {
    if @turns.get(errand) is some(turn) {
      if (old @turns).get(errand) is some(was) { turn == was } else { turn >= old @next_turn }
    }
  }

  claim every a: Errand {
    every b: Errand {
      if @has_joined(old self, a) and @has_joined(old self, b) and @turns[a] < @turns[b] {
        (old self).lines_up_before(a, b)
      }
    }
  }

  // Whoever is first in their group goes behind the rest of it next time.
  claim every first: Errand {
    every other: Errand {
      if @leads_group(old self, first)
          and other != first
          and @has_joined(old self, other)
          and @is_told(other) == @is_told(first) {
        not @lines_up_before(first, other)
      }
    }
  }

  id = tender.id
  if edit @dossiers.get(id) is some(dossier) {
    were_owed = dossier.owed_suppliers()
    dossier.amend(tender, matches)
    end_turns(edit @turns, id, were_owed.filter(supplier => dossier.owed_to(supplier) is none))
  } else {
    @dossiers[id] = Dossier.new(tender, matches)
  }

  // Those who were already waiting keep their turns.
  dossier = @dossiers[id]
  owed = dossier.owed_suppliers()
  prove every errand: Errand {
    if errand.tender != id { @turns.has(errand) == is_owed(@dossiers, errand) }
  }

  prove every errand: Errand {
    if errand.tender == id and @turns.has(errand) { owed.has(errand.supplier) }
  }

  joining = owed.filter(supplier => not @turns.has(Errand { tender: id, supplier }))
  told = @later_notices.line_up(joining.filter(supplier => dossier.contacts.has(supplier)))
  untold = @first_notices.line_up(joining.filter(supplier => not dossier.contacts.has(supplier)))
  prove every supplier: Supplier {
    told.has(supplier) == (joining.has(supplier) and dossier.contacts.has(supplier))
  }

  prove every supplier: Supplier {
    untold.has(supplier) == (joining.has(supplier) and not dossier.contacts.has(supplier))
  }

  prove every supplier: Supplier { (told + untold).has(supplier) == joining.has(supplier) }
  prove told.all_distinct(supplier => supplier) and untold.all_distinct(supplier => supplier)
  prove (told + untold).all_distinct(supplier => supplier)
  spec start = @next_turn
  spec front = told
  spec back = untold
  give_turns(edit @turns, edit @next_turn, id, told + untold)
  prove if front.size > 0 {
    @turns.get(Errand { tender: id, supplier: front[0] }) == start
  }

  prove if back.size > 0 {
    @turns.get(Errand { tender: id, supplier: back[0] }) == start + front.size
  }

  prove every errand: Errand {
    if errand.tender == id { @turns.has(errand) == owed.has(errand.supplier) }
  }

  owed.map(supplier => Errand { tender: id, supplier })
}

fn give_turns(edit turns: Map<Errand, Int>, edit next_turn: Int, tender: Str, line: [Supplier]) {
  proved require are_distinct_turns(turns, next_turn)
  claim are_distinct_turns(turns, next_turn)
  claim if line.all_distinct(supplier => supplier) {
    every at, supplier in line { turns.get(Errand { tender, supplier }) == old next_turn + at }
  }

  claim every errand: Errand {
    if errand.tender == tender and line.has(errand.supplier) {
      turns.get(errand) is some(turn) and line.get(turn - old next_turn) == errand.supplier
    } else {
      turns.get(errand) == (old turns).get(errand)
    }
  }

  claim every errand: Errand {
    turns.has(errand)
      == ((old turns).has(errand) or (errand.tender == tender and line.has(errand.supplier)))
  }

  for supplier in line {
    turns[Errand { tender, supplier }] = next_turn
    next_turn += 1
  }
}

fn end_turns(edit turns: Map<Errand, Int>, tender: Str, suppliers: [Supplier]) {
  claim every errand: Errand {
    if errand.tender == tender and suppliers.has(errand.supplier) {
      not turns.has(errand)
    } else {
      turns.get(errand) == (old turns).get(errand)
    }
  }

  for supplier in suppliers { _ = turns.swap_remove(Errand { tender, supplier }) }
}

pub fn Ledger.begin(edit self, errand: Errand) -> Notice? {
  claim result == (old @dossiers).get(errand.tender)?.owed_to(errand.supplier)
  claim if result is some(notice) { @contact(errand) == Contact { notice, outcome: none } }
  claim @changes_only_contact(old self, errand)
  claim every any_errand: Errand { @standing(any_errand) == (old self).standing(any_errand) }

  edit dossier = try @dossiers.get(errand.tender)
  dossier.begin(errand.supplier)
}

pub fn Ledger.is_sending(self, errand: Errand) -> Bool {
  @dossiers.get(errand.tender) is some(dossier) and dossier.is_sending_to(errand.supplier)
}

pub fn Ledger.finish(edit self, errand: Errand, outcome: Outcome) {
  require @is_sending(errand)
  claim (old self).contact(errand) is some(was)
    and @contact(errand) == Contact { notice: was.notice, outcome }
  claim @changes_only_contact(old self, errand)
  claim every other: Errand {
    other == errand or @standing(other) == (old self).standing(other)
  }

  claim not @turns.has(errand) or @turns.get(errand) == (old @turns).get(errand)

  edit dossier = @dossiers[errand.tender]
  dossier.finish(errand.supplier, outcome)
  if dossier.owed_to(errand.supplier) is none { _ = @turns.swap_remove(errand) }
}

// Returns none if the errand isn't owed.
//
// News of a postponement is due by the deadline that the supplier is still working to. And a
// tender that has closed, by every deadline that they know or will learn, can wait for open ones.
pub fn Ledger.rank(self, errand: Errand, now: Moment) -> Rank? {
  claim (result is not none) == @turns.has(errand)
  claim if result is some(rank) {
    @standing(errand) is some(standing) and rank == standing.rank(now)
  }

  // A tender that can still be bid for is never put behind one with a later deadline.
  claim if result is some(rank) and @dossiers.get(errand.tender) is some(dossier) {
    rank.due <= dossier.latest().deadline
      and (dossier.latest().deadline < now or not rank.is_closed)
  }

  turn = try @turns.get(errand)
  dossier = @dossiers[errand.tender]
  notice = dossier.owed_to(errand.supplier) else panic("only an errand that's owed has a turn")
  sent = dossier.versions[notice.at].deadline
  known = dossier.versions[notice.since else notice.at].deadline
  latest = dossier.latest().deadline
  Rank { is_closed: max(known, max(sent, latest)) < now, due: min(known, min(sent, latest)), turn }
}
