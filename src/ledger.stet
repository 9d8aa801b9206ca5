// Every tender's dossier, and the order of the notices that are owed. This is what outlasts a run.
import ./dossier { Arrival, Dossier, Notice, Outcome }
import ./interest { Supplier }
import ./rotation { Rotation }
import ./tender { Tender }

// The job of bringing one supplier up to date on one tender.
pub data Errand { tender: Text, supplier: Supplier }

// Errands go in the order of their ranks. No two have the same turn.
pub data Rank { is_closed: Bool, due: Moment, turn: Int }

pub Rank is Ordered

pub type Ledger {
  pub readonly dossiers: Map<Text, Dossier> = Map(),
  pub readonly turns: Map<Errand, Int> = Map(),  // Has just the errands that are owed.
  next_turn: Int = 0,
  // With one rotation for both, a supplier's turns to be first might all fall on amendments.
  first_notices: Rotation = Rotation.new(),
  later_notices: Rotation = Rotation.new(),
}

pub fn Ledger.new() -> Ledger { Ledger {} }

pub fn Ledger.compare(self, tender: Tender) -> Arrival {
  @dossiers.get(tender.id)?.compare(tender) else :newer
}

// Adds a newer version, and returns the errands that are now owed for its tender.
pub fn Ledger.publish(edit self, tender: Tender, matches: [Supplier]) -> List<Errand> {
  require @compare(tender) is :newer

  var earlier_audience = List<Supplier>()
  if edit @dossiers.get(tender.id) is some(dossier) {
    earlier_audience = dossier.owed_suppliers()
    dossier.amend(tender, matches)
  } else {
    @dossiers[tender.id] = Dossier.new(tender, matches)
  }

  for supplier in earlier_audience { @drop_if_done(Errand { tender: tender.id, supplier }) }
  owed =
    @dossiers[tender.id].owed_suppliers().map(supplier => Errand { tender: tender.id, supplier })

  // Those who were already waiting keep their turns.
  var told = List<Supplier>(), untold = List<Supplier>()
  for errand in owed {
    if @turns.has(errand) { continue }
    edit group = if @dossiers[tender.id].contacts.has(errand.supplier) { told } else { untold }
    group.push(errand.supplier)
  }

  for supplier in @later_notices.line_up(told) + @first_notices.line_up(untold) {
    @turns[Errand { tender: tender.id, supplier }] = @next_turn
    @next_turn += 1
  }

  owed
}

pub fn Ledger.begin(edit self, errand: Errand) -> Notice? {
  edit dossier = try @dossiers.get(errand.tender)
  dossier.begin(errand.supplier)
}

pub fn Ledger.is_sending(self, errand: Errand) -> Bool {
  @dossiers.get(errand.tender) is some(dossier) and dossier.is_sending_to(errand.supplier)
}

pub fn Ledger.finish(edit self, errand: Errand, outcome: Outcome) {
  require @is_sending(errand)

  @dossiers[errand.tender].finish(errand.supplier, outcome)
  @drop_if_done(errand)
}

fn Ledger.drop_if_done(edit self, errand: Errand) {
  if @dossiers[errand.tender].owed_to(errand.supplier) is none { _ = @turns.swap_remove(errand) }
}

// Returns none if the errand isn't owed.
//
// News of a postponement is due by the deadline that the supplier is still working to. And a
// tender that has closed, by every deadline that they know or will learn, can wait for open ones.
pub fn Ledger.rank(self, errand: Errand, now: Moment) -> Rank? {
  turn = try @turns.get(errand)
  dossier = @dossiers[errand.tender]
  notice = dossier.owed_to(errand.supplier) else panic("only an errand that's owed has a turn")
  sent = dossier.versions[notice.at].deadline
  known = dossier.versions[notice.since else notice.at].deadline
  latest = dossier.latest().deadline
  Rank { is_closed: max(known, max(sent, latest)) < now, due: min(known, min(sent, latest)), turn }
}
