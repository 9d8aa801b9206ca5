// The terms that claims about picks are written in. None of this is built.
part of picking

// Says that checking each of the supplier's interests would find the tender, and that it's in the
// request's scope. An interest only matches a tender that's open.
pub spec fn is_wanted(
  request: Request,
  index: Index,
  now: Moment,
  tender: Tender,
  supplier: Supplier,
) -> Bool {
  (request.supplier is none or request.supplier == supplier)
    and tender.deadline > now
    and (if request.closes_after is some(time) { tender.deadline > time } else { true })
    and any _, interest in index.interests {
      interest.supplier == supplier and interest.matches(tender, tender.words())
    }
}

spec fn comes_before(a: Tender, b: Tender) -> Bool {
  a.deadline < b.deadline or (a.deadline == b.deadline and a.id < b.id)
}

spec fn is_ahead_of(pick: Pick, catalog: Catalog, other: Tender) -> Bool {
  catalog.latest(pick.tender) is some(tender) and comes_before(tender, other)
}

spec fn count_for(picks: [Pick], supplier: Supplier) -> Int {
  picks.count(pick => pick.suppliers.has(supplier))
}

// Says that the picks are the tenders that each supplier has missed, in order. The only ones left
// out are those that come after as many as the limit allows.
pub spec fn are_first_missed(
  picks: [Pick],
  limit: Limit?,
  catalog: Catalog,
  has_missed: fn(Tender, Supplier) -> Bool,
) -> Bool {
  (every at, pick in picks {
    catalog.latest(pick.tender) is some(tender)
      and tender.version == pick.version
      and pick.suppliers.size > 0
      and pick.suppliers.all_distinct(supplier => supplier)
      and (every supplier in pick.suppliers { has_missed(tender, supplier) })
      and every earlier in 0..at { is_ahead_of(picks[earlier], catalog, tender) }
  })
    and (every supplier: Supplier {
      if limit is some(most) { count_for(picks, supplier) <= most }
    })
    and every tender in catalog.tenders {
      every supplier: Supplier {
        if has_missed(tender, supplier) and not is_picked(picks, tender.id, supplier) {
          limit is some(most) and count_for(picks, supplier) == most and every pick in picks {
            if pick.suppliers.has(supplier) { is_ahead_of(pick, catalog, tender) }
          }
        }
      }
    }
}
