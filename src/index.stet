// The saved interests, indexed so that a tender is checked against only a few of them.
import ./code
import ./interest { Interest, InterestId, Supplier }
import ./postings { CodePath, Postings, is_above, is_path_of, outer_paths, paths_above, paths_of }
import ./tender { Tender }

pub type Index {
  pub readonly interests: Map<InterestId, Interest>,
  by_category: Postings<InterestId>,
  by_region: Postings<InterestId>,
  // Under the regions that the interest's own are nested in.
  by_outer_region: Postings<InterestId>,
}
  claim every id, interest in @interests {
    every path: CodePath {
      (not is_path_of(path, interest.categories) or @by_category.lists_under(path, id))
        and if is_path_of(path, interest.regions) {
          @by_region.lists_under(path, id)
        } else {
          not is_above(path, interest.regions) or @by_outer_region.lists_under(path, id)
        }
    }
  }

pub fn Index.new() -> Index {
  Index {
    interests: Map(),
    by_category: Postings.new(),
    by_region: Postings.new(),
    by_outer_region: Postings.new(),
  }
}

// Replaces any interest of the same supplier and name.
pub fn Index.save(edit self, take interest: Interest) {
  claim @interests.get((old interest).id()) is some(saved) and saved == old interest
  claim every other: InterestId {
    other == (old interest).id() or @interests.get(other) == (old @interests).get(other)
  }

  id = interest.id()
  @remove(id)
  @by_category.add(id, paths_of(interest.categories))
  @by_region.add(id, paths_of(interest.regions))
  @by_outer_region.add(id, outer_paths(interest.regions))
  @interests[id] = interest
}

pub fn Index.remove(edit self, id: InterestId) {
  claim not @interests.has(id)
  claim every other: InterestId {
    other == id or @interests.get(other) == (old @interests).get(other)
  }

  removed = @interests.swap_remove(id) else return
  @by_category.remove(id, paths_of(removed.categories))
  @by_region.remove(id, paths_of(removed.regions))
  @by_outer_region.remove(id, outer_paths(removed.regions))
}

// Returns the suppliers who have an interest that matches the tender.
pub fn Index.matches(self, tender: Tender) -> Set<Supplier> {
  // They're exactly those that checking every saved interest would find.
  claim every _, interest in @interests {
    if interest.matches(tender, tender.words()) { result.has(interest.supplier) }
  }

  claim every supplier in result {
    any _, interest in @interests {
      interest.supplier == supplier and interest.matches(tender, tender.words())
    }
  }

  words = tender.words()
  var suppliers = Set<Supplier>()
  candidates = @candidates(tender)
  for at, id in candidates {
    invariant every done in 0..at {
      if @interests.get(candidates[done]) is some(interest) and interest.matches(tender, words) {
        suppliers.has(interest.supplier)
      }
    }

    interest = @interests.get(id) else panic("only saved interests are listed")
    if interest.matches(tender, words) { suppliers.add(interest.supplier) }
  }

  suppliers
}

// A match is listed both by category and by region, so the shorter list will do.
fn Index.candidates(self, tender: Tender) -> List<InterestId> {
  claim every id, interest in @interests {
    if code.accepts(interest.categories, tender.categories)
        and code.overlap(interest.regions, tender.regions) {
      result.has(id)
    }
  }

  prove every _, interest in @interests {
    if code.accepts(interest.categories, tender.categories) {
      any path: CodePath {
        is_path_of(path, interest.categories) and is_above(path, tender.categories)
      }
    }
  } by {
    postings.accepted_is_below(interest.categories, tender.categories)
  }

  prove every _, interest in @interests {
    if code.overlap(interest.regions, tender.regions) {
      any path: CodePath {
        (is_path_of(path, interest.regions) and is_above(path, tender.regions))
          or (is_path_of(path, tender.regions) and is_above(path, interest.regions))
      }
    }
  } by {
    postings.accepted_is_below(interest.regions, tender.regions)
    postings.accepted_is_below(tender.regions, interest.regions)
  }

  categories = paths_above(tender.categories)
  broader = paths_above(tender.regions)
  regions = paths_of(tender.regions)
  if @by_category.count(categories) <= @by_region.count(broader) + @by_outer_region.count(regions) {
    @by_category.find(categories)
  } else {
    @by_region.find(broader) + @by_outer_region.find(regions)
  }
}
