// The saved interests, indexed so that a tender is checked against only a few of them.
import ./code
import ./interest { Interest, InterestId, Supplier }
import ./postings { Postings }
import ./tender { Tender }

pub type Index {
  pub readonly interests: Map<InterestId, Interest>,
  by_category: Postings,
  by_region: Postings,
}
  claim every id, interest in @interests { @by_category.has(id, interest.categories) }
  claim every id, interest in @interests { @by_region.has(id, interest.regions) }

pub fn Index.new() -> Index {
  Index { interests: Map(), by_category: Postings.new(), by_region: Postings.new() }
}

// Replaces any interest of the same supplier and name.
pub fn Index.save(edit self, take interest: Interest) {
  claim @interests.get((old interest).id()) is some(saved) and saved == old interest
  claim every other: InterestId {
    other == (old interest).id() or @interests.get(other) == (old @interests).get(other)
  }

  id = interest.id()
  @remove(id)
  @by_category.add(id, interest.categories)
  @by_region.add(id, interest.regions)
  @interests[id] = interest
}

pub fn Index.remove(edit self, id: InterestId) {
  claim not @interests.has(id)
  claim every other: InterestId {
    other == id or @interests.get(other) == (old @interests).get(other)
  }

  removed = @interests.swap_remove(id) else return
  @by_category.remove(id, removed.categories)
  @by_region.remove(id, removed.regions)
}

// Returns the suppliers who have an interest that matches the tender.
pub fn Index.matches(self, tender: Tender) -> Set<Supplier> {
  // They're exactly those that checking every saved interest would find.
  claim every _, interest in @interests {
    if interest.matches(tender, tender.words()) { result.has(interest.supplier) }
  }

  claim every supplier in result {
    any _, interest in @interests {
      interest.supplier == supplier and interest.matches(tender, tender.words())
    }
  }

  words = tender.words()
  var suppliers = Set<Supplier>()
  candidates = @candidates(tender)
  for at, id in candidates {
    invariant every done in 0..at {
      if @interests.get(candidates[done]) is some(interest) and interest.matches(tender, words) {
        suppliers.has(interest.supplier)
      }
    }

    interest = @interests.get(id) else panic("only saved interests are listed")
    if interest.matches(tender, words) { suppliers.add(interest.supplier) }
  }

  suppliers
}

// A match is listed both by category and by region, so the shorter list will do.
fn Index.candidates(self, tender: Tender) -> List<InterestId> {
  claim every id, interest in @interests {
    if code.accepts(interest.categories, tender.categories)
        and code.accepts(interest.regions, tender.regions) {
      result.has(id)
    }
  }

  if @by_category.count(tender.categories) <= @by_region.count(tender.regions) {
    @by_category.find(tender.categories)
  } else {
    @by_region.find(tender.regions)
  }
}
