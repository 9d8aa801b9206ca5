// What `match` remembers in place of a ledger, so that it can answer catch-up requests, and leave
// out those who have declined.
import ./catalog { Catalog }
import ./decline { Decline }
import ./index { Index }
import ./interest { Supplier }
import ./matching { Matched }
import ./picking
import ./request { Pick, Request }

pub type Preview {
  catalog: Catalog = Catalog.new(),
  // Everyone who has been listed for any version of a tender counts as having a letter of it.
  listed: Map<Text, Set<Supplier>> = Map(),
  declined: Map<Text, Set<Supplier>> = Map(),
  pub readonly requests: Map<Text, Request> = Map(),
}
  claim every id: Text { @listed.has(id) == (@catalog.latest(id) is not none) }
  claim every method except [decline] { identical(@declined, old @declined) }

spec fn Preview.has_listed(self, id: Text, supplier: Supplier) -> Bool {
  @listed.get(id) is some(suppliers) and suppliers.has(supplier)
}

pub fn Preview.new() -> Preview { Preview {} }

spec fn Preview.has_declined(self, id: Text, supplier: Supplier) -> Bool {
  @declined.get(id) is some(suppliers) and suppliers.has(supplier)
}

pub fn Preview.decline(edit self, decline: Decline) {
  claim every id: Text {
    every supplier: Supplier {
      @has_declined(id, supplier)
        == ((old self).has_declined(id, supplier)
          or (id == decline.tender and supplier == decline.supplier))
    }
  }

  @declined.get_or_insert(decline.tender, Set()).add(decline.supplier)
}

pub fn Preview.without_declined(self, take matched: Matched) -> Matched {
  claim result.tender == old matched.tender
  claim every supplier: Supplier {
    result.suppliers.has(supplier)
      == ((old matched).suppliers.has(supplier) and not @has_declined(result.tender.id, supplier))
  }

  if @declined.get(matched.tender.id) is some(declined) {
    matched.suppliers.retain(supplier => not declined.has(supplier))
  }

  matched
}

// Does nothing unless the version is newer than any so far, just as in `run`.
pub fn Preview.publish(edit self, take matched: Matched) {
  Matched { tender, suppliers } = take matched
  if @catalog.latest(tender.id) is some(known) and known.version >= tender.version { return }
  @listed.get_or_insert(tender.id, Set()).extend(suppliers)
  @catalog.put(tender)
}

pub fn Preview.catch_up(edit self, request: Request, index: Index, now: Moment) -> List<Pick> {
  require not @requests.has(request.id)
  claim picking.are_first_missed(result, request.limit, old @catalog, (tender, supplier) => {
    picking.is_wanted(request, index, now, tender, supplier)
      and not (old self).has_listed(tender.id, supplier)
      and not (old self).has_declined(tender.id, supplier)
  })

  picks = picking.pick(request, index, edit @catalog, now, (id, to) => {
    @listed[id].has(to) or (@declined.get(id) is some(declined) and declined.has(to))
  })

  for pick in picks { @listed[pick.tender].extend(pick.suppliers) }
  @requests[request.id] = request
  picks
}
