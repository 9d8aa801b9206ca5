// Works out which tenders a catch-up request picks for whom.
part picking_search, picking_terms

import parallel
import ./catalog { Catalog }
import ./index { Index }
import ./interest { Interest, Supplier }
import ./request { Limit, Pick, Request, is_picked }
import ./shelves { Shelf }
import ./tender { Tender }

// Returns the picks by deadline and then by id, each with its suppliers sorted.
pub fn pick(
  request: Request,
  index: Index,
  edit catalog: Catalog,
  now: Moment,
  is_ruled_out: pure fn(Text, Supplier) -> Bool,
) -> List<Pick> {
  claim every id: Text { catalog.latest(id) == (old catalog).latest(id) }
  claim are_first_missed(result, request.limit, old catalog, (tender, supplier) => {
    is_wanted(request, index, now, tender, supplier) and not is_ruled_out(tender.id, supplier)
  })

  catalog.refresh(now)
  missed = find_missed(request, index, catalog, is_ruled_out)
  picks = picks_within_limit(request.limit, catalog, missed)
  prove every place, tender in catalog.tenders {
    every supplier: Supplier {
      every ahead: List<Size> {
        if crowds_out(catalog, ahead, request.limit, place)
            and every other in ahead { lists(missed, other, supplier) } {
          is_full_before(picks, request.limit, catalog, supplier, tender)
        }
      }
    }
  } by {
    crowded_out_is_too_late(picks, request.limit, catalog, missed, supplier, ahead, place)
  }

  picks
}

// A tender that's crowded out wouldn't have been picked, so `find_missed` needn't list it.
proof fn crowded_out_is_too_late(
  picks: [Pick],
  limit: Limit?,
  catalog: Catalog,
  missed: Missed,
  supplier: Supplier,
  ahead: [Size],
  place: Int,
) {
  require are_first_missed(picks, limit, catalog, (tender, to) => {
    any at, other in catalog.tenders { other.id == tender.id and lists(missed, at, to) }
  })

  require crowds_out(catalog, ahead, limit, place)
  require every other in ahead { lists(missed, other, supplier) }
  claim is_full_before(picks, limit, catalog, supplier, catalog.tenders[place])

  // If all of those that crowd it out were picked, they're the supplier's only picks.
  if every other in ahead { is_picked(picks, catalog.tenders[other].id, supplier) } {
    ids = picks.filter(pick => pick.suppliers.has(supplier)).map(pick => pick.tender)
    pigeonhole(ahead, other => catalog.tenders[other].id, ids)
  }
}

// Who has missed each tender, by its place in the catalog.
type Missed = Map<Size, Set<Supplier>>

spec fn lists(missed: Missed, place: Int, supplier: Supplier) -> Bool {
  missed.get(place) is some(suppliers) and suppliers.has(supplier)
}

// It lists no more than the limit for each interest, so it stays small however many tenders match.
fn find_missed(
  request: Request,
  index: Index,
  catalog: Catalog,
  is_ruled_out: pure fn(Text, Supplier) -> Bool,
) -> Missed {
  claim every place, _ in result { place < catalog.tenders.size }
  claim every supplier: Supplier {
    omits_only_crowded_out(
      catalog,
      request.limit,
      place => lists(result, place, supplier),
      place => {
        catalog.is_listed(place)
          and request.is_for(supplier)
          and request.takes_deadline(catalog.tenders[place].deadline)
          and not is_ruled_out(catalog.tenders[place].id, supplier)
          and any _, interest in index.interests {
            interest.supplier == supplier
              and interest.matches(catalog.tenders[place], catalog.tenders[place].words())
          }
      },
    )
  }

  interests = interests_for(request, index)
  shelves = parallel.map(interests, interest => catalog.shelves_for(interest))
  sorted = sort_busy_shelves(catalog, request, shelves)
  found = parallel.filled_by(interests.size, at => {
    search(catalog, request, sorted, interests[at], shelves[at], is_ruled_out)
  })

  var missed = Missed()
  for at, interest in interests {
    invariant every place: Size {
      every supplier: Supplier {
        lists(missed, place, supplier) == any done in 0..at {
          interests[done].supplier == supplier and found[done].has(place)
        }
      }
    }

    add_missed(edit missed, interest.supplier, found[at])
  }

  missed
}

fn interests_for(request: Request, index: Index) -> List<Interest> {
  claim every _, interest in index.interests {
    if request.is_for(interest.supplier) {
      any found in result { identical(found, interest) }
    }
  }

  claim every found in result {
    request.is_for(found.supplier)
      and any _, interest in index.interests { identical(found, interest) }
  }

  var interests = List<Interest>()
  for _, interest in index.interests {
    if request.is_for(interest.supplier) { interests.push(interest) }
  }

  interests
}

fn add_missed(edit missed: Missed, supplier: Supplier, places: [Size]) {
  claim every place, _ in missed { (old missed).has(place) or places.has(place) }
  claim every place: Size {
    every other: Supplier {
      lists(missed, place, other)
        == (lists(old missed, place, other) or (other == supplier and places.has(place)))
    }
  }

  for place in places { missed.get_or_insert(place, Set()).add(supplier) }
}

// Puts the tenders in order, and leaves each supplier their first `limit`.
fn picks_within_limit(limit: Limit?, catalog: Catalog, missed: Missed) -> List<Pick> {
  proved require every place, _ in missed { place < catalog.tenders.size }
  claim are_first_missed(result, limit, catalog, (tender, supplier) => {
    any place, other in catalog.tenders { other.id == tender.id and lists(missed, place, supplier) }
  })

  tenders = catalog.tenders
  order = in_order(catalog, missed.keys())
  var picks = List<Pick>(), counts = Map<Supplier, Int>()
  for at, place in order {
    invariant every supplier: Supplier {
      (counts.get(supplier) else 0) == count_for(picks, supplier)
    }

    invariant every pick in picks {
      every later in at..order.size { is_ahead_of(pick, catalog, tenders[order[later]]) }
    }

    invariant are_first_missed(picks, limit, catalog, (tender, supplier) => {
      any done in order[..at] {
        tenders[done].id == tender.id and lists(missed, done, supplier)
      }
    })

    suppliers = admit(missed[place], limit, edit counts)
    if suppliers.is_empty() { continue }
    picks.push(Pick { tender: tenders[place].id, version: tenders[place].version, suppliers })
  }

  picks
}

// Returns those who have yet to reach the limit, in order, and counts a pick for each of them.
fn admit(
  suppliers: Set<Supplier>,
  limit: Limit?,
  edit counts: Map<Supplier, Int>,
) -> List<Supplier> {
  claim result.all_distinct(supplier => supplier)
  claim every supplier: Supplier {
    result.has(supplier) == (suppliers.has(supplier) and has_room(old counts, supplier, limit))
  }

  claim every supplier: Supplier {
    (counts.get(supplier) else 0) == ((old counts).get(supplier) else 0) + Int(result.has(supplier))
  }

  admitted = suppliers.keys().filter(supplier => has_room(counts, supplier, limit)).sorted()
  prove admitted.all_distinct(supplier => supplier)
  for at, supplier in admitted {
    invariant every other: Supplier {
      (counts.get(other) else 0)
        == ((old counts).get(other) else 0) + Int(admitted[..at].has(other))
    }

    counts.get_or_insert(supplier, 0) += 1
  }

  admitted
}

fn has_room(counts: Map<Supplier, Int>, supplier: Supplier, limit: Limit?) -> Bool {
  if limit is some(most) { (counts.get(supplier) else 0) < most } else { true }
}
