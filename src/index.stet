// The saved interests, indexed so that a tender is checked against only a few of them.
import ./code
import ./interest { Interest, InterestId, Supplier }
import ./shelves { Shelves }
import ./tender { Tender }

pub type Index { pub readonly interests: Map<InterestId, Interest>, shelves: Shelves<InterestId> }
  claim @shelves.stock is :interests
  claim every id, interest in @interests {
    @shelves.lists(id, interest.categories, interest.regions)
  }

pub fn Index.new() -> Index { Index { interests: Map(), shelves: Shelves.new(:interests) } }

// Replaces any interest of the same supplier and name.
pub fn Index.save(edit self, take interest: Interest) {
  claim @interests.get((old interest).id()) is some(saved) and saved == old interest
  claim every other: InterestId {
    other == (old interest).id() or @interests.get(other) == (old @interests).get(other)
  }

  id = interest.id()
  @remove(id)
  @shelves.add(id, interest.categories, interest.regions)
  @interests[id] = interest
}

pub fn Index.remove(edit self, id: InterestId) {
  claim not @interests.has(id)
  claim every other: InterestId {
    other == id or @interests.get(other) == (old @interests).get(other)
  }

  removed = @interests.swap_remove(id) else return
  @shelves.remove(id, removed.categories, removed.regions)
}

// Returns the suppliers who have an interest that matches the tender.
pub fn Index.matches(self, tender: Tender) -> Set<Supplier> {
  // They're exactly those that checking every saved interest would find.
  claim every _, interest in @interests {
    if interest.matches(tender, tender.words()) { result.has(interest.supplier) }
  }

  claim every supplier in result {
    any _, interest in @interests {
      interest.supplier == supplier and interest.matches(tender, tender.words())
    }
  }

  words = tender.words()
  var suppliers = Set<Supplier>()
  candidates = @candidates(tender)
  for at, id in candidates {
    invariant every done in 0..at {
      if @interests.get(candidates[done]) is some(interest) and interest.matches(tender, words) {
        suppliers.has(interest.supplier)
      }
    }

    interest = @interests.get(id) else panic("only saved interests are listed")
    if interest.matches(tender, words) { suppliers.add(interest.supplier) }
  }

  suppliers
}

// The ids are borrowed, as copying them would take a quarter of the time that matching does.
fn Index.candidates(self, tender: Tender) -> List<read InterestId> {
  claim every id, interest in @interests {
    if code.accepts(interest.categories, tender.categories)
        and code.overlap(interest.regions, tender.regions) {
      result.has(id)
    }
  }

  shelves = @shelves.to_search(tender.categories, tender.regions)
  var ids = List<read InterestId>()
  for at, shelf in shelves {
    invariant every id: InterestId {
      if any done in shelves[..at] { @shelves.is_on(done, id) } { ids.has(id) }
    }

    for id in @shelves.get(shelf) else continue { ids.push(id) }
  }

  ids
}
