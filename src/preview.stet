// What `match` remembers in place of a ledger, so that it can answer catch-up requests.
import ./catalog { Catalog }
import ./index { Index }
import ./interest { Supplier }
import ./matching { Matched }
import ./picking
import ./request { Pick, Request }

pub type Preview {
  catalog: Catalog = Catalog.new(),
  // Everyone who has been listed for any version of a tender counts as having a letter of it.
  listed: Map<Text, Set<Supplier>> = Map(),
  pub readonly requests: Map<Text, Request> = Map(),
}
  claim every id: Text { @listed.has(id) == (@catalog.latest(id) is not none) }

spec fn Preview.has_listed(self, id: Text, supplier: Supplier) -> Bool {
  @listed.get(id) is some(suppliers) and suppliers.has(supplier)
}

pub fn Preview.new() -> Preview { Preview {} }

// Does nothing unless the version is newer than any so far, just as in `run`.
pub fn Preview.publish(edit self, take matched: Matched) {
  Matched { tender, suppliers } = take matched
  if @catalog.latest(tender.id) is some(known) and known.version >= tender.version { return }
  @listed.get_or_insert(tender.id, Set()).extend(suppliers)
  @catalog.put(tender)
}

pub fn Preview.catch_up(edit self, request: Request, index: Index, now: Moment) -> List<Pick> {
  require not @requests.has(request.id)
  claim picking.are_first_missed(result, request.limit, old @catalog, (tender, supplier) => {
    picking.is_wanted(request, index, now, tender, supplier)
      and not (old self).has_listed(tender.id, supplier)
  })

  picks = picking.pick(request, index, edit @catalog, now, (id, to) => @listed[id].has(to))
  for pick in picks { @listed[pick.tender].extend(pick.suppliers) }
  @requests[request.id] = request
  picks
}
