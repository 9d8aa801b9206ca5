// The terms that claims about picks are written in. None of this is built.
part of picking

// Says that checking each of the supplier's interests would find the tender, and that it's in the
// request's scope. An interest only matches a tender that's open.
pub spec fn is_wanted(
  request: Request,
  index: Index,
  now: Moment,
  tender: Tender,
  supplier: Supplier,
) -> Bool {
  (request.supplier is none or request.supplier == supplier)
    and tender.deadline > now
    and (if request.closes_after is some(time) { tender.deadline > time } else { true })
    and any _, interest in index.interests {
      interest.supplier == supplier and interest.matches(tender, tender.words())
    }
}

spec fn comes_before(a: Tender, b: Tender) -> Bool {
  a.deadline < b.deadline or (a.deadline == b.deadline and a.id < b.id)
}

spec fn is_ahead_of(pick: Pick, catalog: Catalog, other: Tender) -> Bool {
  catalog.latest(pick.tender) is some(tender) and comes_before(tender, other)
}

spec fn count_for(picks: [Pick], supplier: Supplier) -> Int {
  picks.count(pick => pick.suppliers.has(supplier))
}

// Says that the supplier has as many picks as the limit allows, and all come before the tender.
spec fn is_full_before(
  picks: [Pick],
  limit: Limit?,
  catalog: Catalog,
  supplier: Supplier,
  tender: Tender,
) -> Bool {
  limit is some(most) and count_for(picks, supplier) == most and every pick in picks {
    if pick.suppliers.has(supplier) { is_ahead_of(pick, catalog, tender) }
  }
}

// Says that the picks are the tenders that each supplier has missed, in order. The only ones left
// out are those that come after as many as the limit allows.
pub spec fn are_first_missed(
  picks: [Pick],
  limit: Limit?,
  catalog: Catalog,
  has_missed: fn(Tender, Supplier) -> Bool,
) -> Bool {
  (every at, pick in picks {
    catalog.latest(pick.tender) is some(tender)
      and tender.version == pick.version
      and pick.suppliers.size > 0
      and pick.suppliers.all_distinct(supplier => supplier)
      and (every supplier in pick.suppliers { has_missed(tender, supplier) })
      and every earlier in 0..at { is_ahead_of(picks[earlier], catalog, tender) }
  })
    and (every supplier: Supplier {
      if limit is some(most) { count_for(picks, supplier) <= most }
    })
    and every tender in catalog.tenders {
      every supplier: Supplier {
        if has_missed(tender, supplier) and not is_picked(picks, tender.id, supplier) {
          is_full_before(picks, limit, catalog, supplier, tender)
        }
      }
    }
}

spec fn is_in_order(catalog: Catalog, places: [Size]) -> Bool {
  (every place in places { place < catalog.tenders.size }) and every later in 0..places.size {
    every earlier in 0..later {
      comes_before(catalog.tenders[places[earlier]], catalog.tenders[places[later]])
    }
  }
}

// Says that these are as many tenders as the limit allows, and all come before the one at `place`.
spec fn crowds_out(catalog: Catalog, ahead: [Size], limit: Limit?, place: Int) -> Bool {
  limit == ahead.size
    and is_in_order(catalog, ahead)
    and catalog.tenders.get(place) is some(tender)
    and every other in ahead { comes_before(catalog.tenders[other], tender) }
}

// Says that only missed tenders are kept, and that any which isn't is crowded out by some that are.
spec fn omits_only_crowded_out(
  catalog: Catalog,
  limit: Limit?,
  is_kept: fn(Size) -> Bool,
  is_missed: fn(Size) -> Bool,
) -> Bool {
  every place in 0..catalog.tenders.size {
    if is_kept(place) {
      is_missed(place)
    } else {
      not is_missed(place) or any ahead: List<Size> {
        crowds_out(catalog, ahead, limit, place) and every other in ahead { is_kept(other) }
      }
    }
  }
}
