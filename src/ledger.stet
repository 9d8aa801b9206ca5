// Every tender's dossier, the catch-up requests that have been answered, who has declined what, and
// the order of the notices that are owed. This is what outlasts a run.
part ledger_terms

import ./decline { Decline }
import ./dossier { Arrival, Contact, Dossier, Notice, Outcome }
import ./interest { Supplier }
import ./request { Pick, Request, is_picked }
import ./rotation { Rotation }
import ./tender { Tender }

// The job of bringing one supplier up to date on one tender.
pub data Errand { tender: Text, supplier: Supplier }

pub fn Errand.of(decline: Decline) -> Errand {
  claim result.tender == decline.tender and result.supplier == decline.supplier

  Errand { tender: decline.tender, supplier: decline.supplier }
}

// Errands go in the order of their ranks. No two have the same turn.
pub data Rank { is_closed: Bool, due: Moment, turn: Int }

pub Rank is Ordered

pub type Ledger {
  pub readonly dossiers: Map<Text, Dossier> = Map(),
  pub readonly requests: Map<Text, Request> = Map(),
  pub readonly turns: Map<Errand, Int> = Map(),
  next_turn: Int = 0,
  // Who has declined each tender that has yet to be published. Its dossier then takes them over.
  early_declines: Map<Text, Set<Supplier>> = Map(),
  // With one rotation for both, a supplier's turns to be first might all fall on amendments.
  first_notices: Rotation = Rotation.new(),
  later_notices: Rotation = Rotation.new(),
}
  claim every id, dossier in @dossiers { dossier.latest().id == id }
  // Every notice that's owed has a turn, and no other does.
  claim every errand: Errand { @turns.has(errand) == is_owed(@dossiers, errand) }
  // No two share a turn, or one would push the other out of the agenda.
  claim are_distinct_turns(@turns, @next_turn)
  // Nobody's turn at being first is forgotten.
  claim every method {
    every supplier: Supplier {
      @first_notices.last_round_led(supplier) >= (old @first_notices).last_round_led(supplier)
        and @later_notices.last_round_led(supplier) >= (old @later_notices).last_round_led(supplier)
    }
  }
  // No dossier is dropped or started afresh.
  claim every method {
    every id, was in old @dossiers { @dossiers.get(id) is some(dossier) and dossier.follows(was) }
  }
  // No request is forgotten or replaced, so none can take effect twice.
  claim every method {
    every id, request in old @requests { @requests.get(id) == request }
  }
  // No decline is forgotten or made up.
  claim every method except [decline] { @has_same_declines(old self) }
  // Someone who declines before their first letter has begun is never owed one, and none begins.
  claim every method {
    every errand: Errand {
      if (old self).has_declined(errand) and (old self).contact(errand) is none {
        @has_declined(errand) and not @has_letter(errand)
      }
    }
  }

spec fn is_owed(dossiers: Map<Text, Dossier>, errand: Errand) -> Bool {
  dossiers.get(errand.tender) is some(dossier) and dossier.owed_to(errand.supplier) is not none
}

spec fn are_distinct_turns(turns: Map<Errand, Int>, next_turn: Int) -> Bool {
  every errand: Errand {
    if turns.get(errand) is some(turn) {
      turn < next_turn and every other: Errand { other == errand or turns.get(other) != turn }
    }
  }
}

pub fn Ledger.new() -> Ledger {
  claim result.dossiers.is_empty()

  Ledger {}
}

pub fn Ledger.compare(self, tender: Tender) -> Arrival {
  claim result
    == if @dossiers.get(tender.id) is some(known) { known.compare(tender) } else { :newer }

  @dossiers.get(tender.id)?.compare(tender) else :newer
}

// Adds a newer version, and returns the errands that are now owed for its tender.
pub fn Ledger.publish(edit self, tender: Tender, matches: [Supplier]) -> List<Errand> {
  require @compare(tender) is :newer

  claim @records(old self, tender, matches)
  claim every errand: Errand {
    result.has(errand) == (errand.tender == tender.id and @turns.has(errand))
  }

  // Nobody loses their place, and those who join come after all who were waiting.
  claim every errand: Errand {
    if @turns.get(errand) is some(turn) {
      if (old @turns).get(errand) is some(was) { turn == was } else { turn >= old @next_turn }
    }
  }

  // Those who join take their turns in the rotation's order.
  claim every a: Errand {
    every b: Errand {
      if @has_joined(old self, a) and @has_joined(old self, b) and @turns[a] < @turns[b] {
        (old self).lines_up_before(a, b)
      }
    }
  }

  // Whoever is first in their group goes behind the rest of it next time.
  claim every first: Errand {
    every other: Errand {
      if @leads_group(old self, first)
          and other != first
          and @has_joined(old self, other)
          and @is_told(other) == @is_told(first) {
        not @lines_up_before(first, other)
      }
    }
  }

  id = tender.id
  if edit @dossiers.get(id) is some(dossier) {
    were_owed = dossier.owed_suppliers()
    dossier.amend(tender, matches)
    end_turns(edit @turns, id, were_owed.filter(supplier => dossier.owed_to(supplier) is none))
  } else {
    @dossiers[id] = Dossier.new(tender, matches, @early_declines.swap_remove(id) else Set())
  }

  // Those who were already waiting keep their turns.
  dossier = @dossiers[id]
  owed = dossier.owed_suppliers()
  prove every errand: Errand {
    if errand.tender != id { @turns.has(errand) == is_owed(@dossiers, errand) }
  }

  prove every errand: Errand {
    if errand.tender == id and @turns.has(errand) { owed.has(errand.supplier) }
  }

  joining = owed.filter(supplier => not @turns.has(Errand { tender: id, supplier }))
  prove joining.all_distinct(supplier => supplier)
  prove joining
    .filter(supplier => dossier.contacts.has(supplier))
    .all_distinct(supplier => supplier)
  told = @later_notices.line_up(joining.filter(supplier => dossier.contacts.has(supplier)))
  prove told.all_distinct(supplier => supplier)
  untold = @first_notices.line_up(joining.filter(supplier => not dossier.contacts.has(supplier)))
  prove every supplier: Supplier {
    told.has(supplier) == (joining.has(supplier) and dossier.contacts.has(supplier))
  }

  prove every supplier: Supplier {
    untold.has(supplier) == (joining.has(supplier) and not dossier.contacts.has(supplier))
  }

  prove every supplier: Supplier { (told + untold).has(supplier) == joining.has(supplier) }
  prove untold.all_distinct(supplier => supplier)
  prove (told + untold).all_distinct(supplier => supplier)
  spec start = @next_turn
  spec front = told
  spec back = untold
  give_turns(edit @turns, edit @next_turn, id, told + untold)
  prove if front.size > 0 {
    @turns.get(Errand { tender: id, supplier: front[0] }) == start
  }

  prove if back.size > 0 {
    @turns.get(Errand { tender: id, supplier: back[0] }) == start + front.size
  }

  prove every errand: Errand {
    if errand.tender == id { @turns.has(errand) == owed.has(errand.supplier) }
  }

  owed.map(supplier => Errand { tender: id, supplier })
}

pub fn Ledger.has_declined(self, errand: Errand) -> Bool {
  if @dossiers.get(errand.tender) is some(dossier) { return dossier.declined.has(errand.supplier) }
  @early_declines.get(errand.tender) is some(suppliers) and suppliers.has(errand.supplier)
}

// Notes that the errand's supplier has declined its tender.
pub fn Ledger.decline(edit self, errand: Errand) {
  claim @records_decline(old self, errand)

  // What's left is a notice that's under way, a cancellation or a new deadline, and it keeps its
  // place.
  claim @turns.has(errand)
    == (@dossiers.get(errand.tender) is some(dossier) and not dossier.spares(errand.supplier))
  claim not @turns.has(errand) or @standing(errand) == (old self).standing(errand)

  edit dossier = @dossiers.get(errand.tender) else {
    @early_declines.get_or_insert(errand.tender, Set()).add(errand.supplier)
    return
  }

  dossier.decline(errand.supplier)
  if dossier.owed_to(errand.supplier) is none { _ = @turns.swap_remove(errand) }
}

// Returns whether the request is new, and only picks latest versions for those who have no letter
// and haven't declined.
pub fn Ledger.can_catch_up(self, request: Request, picks: [Pick]) -> Bool {
  not @requests.has(request.id) and picks.all(pick => {
    @dossiers.get(pick.tender) is some(dossier)
      and dossier.latest().version == pick.version
      and not pick.suppliers.any(supplier => dossier.rules_out_pick(supplier))
  })
}

// Saves a request. Those whom it picked are then owed the tenders, like any other newcomers.
pub fn Ledger.catch_up(edit self, request: Request, picks: [Pick]) {
  proved require @can_catch_up(request, picks)
  claim @records_request(old self, request) and @records_picks(old self, picks)

  // Each pick is a first letter. Nobody else is owed a new one, or loses their place.
  claim every errand: Errand {
    if is_picked(picks, errand.tender, errand.supplier) {
      @turns.has(errand) and not (old @turns).has(errand) and @contact(errand) is none
    } else {
      @standing(errand) == (old self).standing(errand)
    }
  }

  for at, pick in picks {
    invariant identical(@requests, old @requests)
    invariant @records_picks(old self, picks[..at])
    invariant every errand: Errand {
      is_picked(picks[..at], errand.tender, errand.supplier)
        or @turns.get(errand) == (old @turns).get(errand)
    }

    @add_newcomers(pick)
  }

  @requests[request.id] = request
}

fn Ledger.add_newcomers(edit self, pick: Pick) {
  proved require @dossiers.get(pick.tender) is some(dossier) and every supplier in pick.suppliers {
    not dossier.contacts.has(supplier) and not dossier.declined.has(supplier)
  }

  claim @records_picks(old self, [pick])
  claim every errand: Errand {
    if errand.tender == pick.tender and pick.suppliers.has(errand.supplier) {
      @turns.get(errand) is some(turn) and turn >= old @next_turn
    } else {
      @turns.get(errand) == (old @turns).get(errand)
    }
  }

  // They take their turns in the rotation's order, and the first goes behind the rest next time.
  claim every a: Errand {
    every b: Errand {
      if @has_joined(old self, a) and @has_joined(old self, b) and @turns[a] < @turns[b] {
        (old self).lines_up_before(a, b)
      }
    }
  }

  spec are_new = pick.suppliers.all_distinct(supplier => supplier)
    and every supplier in pick.suppliers {
      not (old @turns).has(Errand { tender: pick.tender, supplier })
    }

  claim every first: Errand {
    every other: Errand {
      if are_new
          and @leads_group(old self, first)
          and other != first
          and @has_joined(old self, other) {
        not @lines_up_before(first, other)
      }
    }
  }

  @dossiers[pick.tender].add_matches(pick.suppliers)
  line = @first_notices.line_up(pick.suppliers)
  prove if pick.suppliers.all_distinct(supplier => supplier) {
    line.all_distinct(supplier => supplier)
  }

  give_turns(edit @turns, edit @next_turn, pick.tender, line)
  prove if are_new and line.size > 0 {
    head = Errand { tender: pick.tender, supplier: line[0] }
    @turns.get(head) == old @next_turn and @has_joined(old self, head) and not @is_told(head)
  }
}

fn give_turns(edit turns: Map<Errand, Int>, edit next_turn: Int, tender: Str, line: [Supplier]) {
  proved require are_distinct_turns(turns, next_turn)
  claim are_distinct_turns(turns, next_turn)
  claim if line.all_distinct(supplier => supplier) {
    every at, supplier in line { turns.get(Errand { tender, supplier }) == old next_turn + at }
  }

  claim every errand: Errand {
    if errand.tender == tender and line.has(errand.supplier) {
      turns.get(errand) is some(turn) and line.get(turn - old next_turn) == errand.supplier
    } else {
      turns.get(errand) == (old turns).get(errand)
    }
  }

  claim every errand: Errand {
    turns.has(errand)
      == ((old turns).has(errand) or (errand.tender == tender and line.has(errand.supplier)))
  }

  for supplier in line {
    turns[Errand { tender, supplier }] = next_turn
    next_turn += 1
  }
}

fn end_turns(edit turns: Map<Errand, Int>, tender: Str, suppliers: [Supplier]) {
  claim every errand: Errand {
    if errand.tender == tender and suppliers.has(errand.supplier) {
      not turns.has(errand)
    } else {
      turns.get(errand) == (old turns).get(errand)
    }
  }

  for supplier in suppliers { _ = turns.swap_remove(Errand { tender, supplier }) }
}

pub fn Ledger.owed_notice(self, errand: Errand) -> Notice? {
  claim (result is not none) == @turns.has(errand)

  (try @dossiers.get(errand.tender)).owed_to(errand.supplier)
}

pub fn Ledger.short_notice(self, errand: Errand) -> Notice? {
  (try @dossiers.get(errand.tender)).short_notice_to(errand.supplier)
}

pub fn Ledger.begin(edit self, errand: Errand, notice: Notice) {
  proved require @dossiers.get(errand.tender)?.may_begin(errand.supplier, notice) == true
  claim @contact(errand)
    == Contact { notice, outcome: none, told: (old self).contact(errand)?.told }
  claim @changes_only_contact(old self, errand)
  claim every any_errand: Errand { @standing(any_errand) == (old self).standing(any_errand) }

  @dossiers[errand.tender].begin(errand.supplier, notice)
}

pub fn Ledger.is_sending(self, errand: Errand) -> Bool {
  claim result == (@contact(errand) is some(contact) and contact.outcome is none)

  @dossiers.get(errand.tender) is some(dossier) and dossier.is_sending_to(errand.supplier)
}

pub fn Ledger.finish(edit self, errand: Errand, outcome: Outcome) {
  require @is_sending(errand)
  claim (old self).contact(errand) is some(was) and @contact(errand) == was.ended(outcome)
  claim @changes_only_contact(old self, errand)
  claim every other: Errand {
    other == errand or @standing(other) == (old self).standing(other)
  }

  claim every other: Errand {
    other == errand or @short_notice(other) == (old self).short_notice(other)
  }

  claim not @turns.has(errand) or @turns.get(errand) == (old @turns).get(errand)

  edit dossier = @dossiers[errand.tender]
  dossier.finish(errand.supplier, outcome)
  if dossier.owed_to(errand.supplier) is none { _ = @turns.swap_remove(errand) }
}

// Returns none if the errand isn't owed.
//
// News of a postponement is due by the deadline that the supplier is still working to. And a
// tender that has closed, by every deadline that they know or will learn, can wait for open ones.
pub fn Ledger.rank(self, errand: Errand, now: Moment) -> Rank? {
  claim (result is not none) == @turns.has(errand)
  claim if result is some(rank) {
    @standing(errand) is some(standing) and rank == standing.rank(now)
  }

  // It's never due after the tender's deadline, nor ranked as closed before then.
  claim if result is some(rank) and @dossiers.get(errand.tender) is some(dossier) {
    rank.due <= dossier.latest().deadline
      and (dossier.latest().deadline < now or not rank.is_closed)
  }

  turn = try @turns.get(errand)
  dossier = @dossiers[errand.tender]
  notice = dossier.owed_to(errand.supplier) else panic("only an errand that's owed has a turn")
  sent = dossier.versions[notice.at].deadline
  known = dossier.versions[dossier.told(errand.supplier) else notice.at].deadline
  latest = dossier.latest().deadline
  Rank { is_closed: max(known, max(sent, latest)) < now, due: min(known, min(sent, latest)), turn }
}
