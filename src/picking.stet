// Works out which tenders a catch-up request picks for whom.
import parallel
import ./catalog { Catalog }
import ./index { Index }
import ./interest { Interest, Supplier }
import ./request { Limit, Pick, Request }
import ./tender { Tender }

// Returns the picks by deadline and then by id, each with its suppliers sorted.
pub fn pick(
  request: Request,
  index: Index,
  edit catalog: Catalog,
  now: Moment,
  has_letter: fn(Text, Supplier) -> Bool,
) -> List<Pick> {
  catalog.refresh(now)
  keep_first(request.limit, catalog.tenders, find_missed(request, index, catalog, has_letter))
}

// Returns who has missed each tender, by its place in the catalog.
fn find_missed(
  request: Request,
  index: Index,
  catalog: Catalog,
  has_letter: fn(Text, Supplier) -> Bool,
) -> Map<Size, Set<Supplier>> {
  var interests = List<Interest>()
  for _, interest in index.interests {
    if request.is_for(interest.supplier) { interests.push(interest) }
  }

  matches = parallel.map(interests, interest => catalog.matches(interest))
  var missed = Map<Size, Set<Supplier>>()
  for at, interest in interests {
    for place in matches[at] {
      tender = catalog.tenders[place]
      if request.closes_after is some(time) and tender.deadline <= time { continue }
      if not has_letter(tender.id, interest.supplier) {
        missed.get_or_insert(place, Set()).add(interest.supplier)
      }
    }
  }

  missed
}

// Puts the tenders in order, and leaves each supplier their first `limit`.
fn keep_first(limit: Limit?, tenders: [Tender], missed: Map<Size, Set<Supplier>>) -> List<Pick> {
  var picks = List<Pick>(), counts = Map<Supplier, Int>()
  for place in missed.keys().sorted_by(at => (tenders[at].deadline, tenders[at].id[..])) {
    var suppliers = List<Supplier>()
    for supplier in missed[place] {
      if limit is some(most) and (counts.get(supplier) else 0) >= most { continue }
      counts.increment(supplier)
      suppliers.push(supplier)
    }

    if suppliers.is_empty() { continue }
    suppliers.sort()
    picks.push(Pick { tender: tenders[place].id, version: tenders[place].version, suppliers })
  }

  picks
}
