// The saved interests, indexed so that a tender is checked against only a few of them.
import ./interest { Interest, InterestId, Supplier }
import ./postings { Postings }
import ./tender { Tender }

pub type Index {
  pub readonly interests: Map<InterestId, Interest>,
  by_category: Postings,
  by_region: Postings,
}

pub fn Index.new() -> Index {
  Index { interests: Map(), by_category: Postings.new(), by_region: Postings.new() }
}

// Replaces any interest of the same supplier and name.
pub fn Index.save(edit self, take interest: Interest) {
  id = interest.id()
  @remove(id)
  @by_category.add(id, interest.categories)
  @by_region.add(id, interest.regions)
  @interests[id] = interest
}

pub fn Index.remove(edit self, id: InterestId) {
  removed = @interests.swap_remove(id) else return
  @by_category.remove(id, removed.categories)
  @by_region.remove(id, removed.regions)
}

// Returns the suppliers who have an interest that matches the tender.
pub fn Index.matches(self, tender: Tender) -> Set<Supplier> {
  words = tender.words()
  var suppliers = Set<Supplier>()
  for id in @candidates(tender) {
    interest = @interests.get(id) else panic("only saved interests are listed")
    if interest.matches(tender, words) { suppliers.add(interest.supplier) }
  }

  suppliers
}

// A match is listed both by category and by region, so the shorter list will do.
fn Index.candidates(self, tender: Tender) -> List<InterestId> {
  if @by_category.count(tender.categories) <= @by_region.count(tender.regions) {
    @by_category.find(tender.categories)
  } else {
    @by_region.find(tender.regions)
  }
}
