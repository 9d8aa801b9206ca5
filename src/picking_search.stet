// Finds one interest's first matches. With a limit, it needn't look at the rest.
part of picking

// Sorting a shelf takes about as long as this many searches of it that find little, on four cores.
const searches_per_sort = 100

// For some shelves, the places that are in a request's scope, in the order of picks.
type SortedShelves = Map<Shelf, List<Size>>

spec fn are_sorted(shelves: SortedShelves, catalog: Catalog, request: Request) -> Bool {
  every shelf, places in shelves {
    is_in_order(catalog, places) and every place, tender in catalog.tenders {
      places.has(place)
        == (catalog.shelves.is_on(shelf, place) and request.takes_deadline(tender.deadline))
    }
  }
}

// `wanted` has each interest's shelves.
fn sort_busy_shelves(catalog: Catalog, request: Request, wanted: [List<Shelf>]) -> SortedShelves {
  claim are_sorted(result, catalog, request)

  var sorted = SortedShelves(), searches = Map<Shelf, Int>()
  if request.limit is none { return sorted }
  for shelves in wanted {
    for shelf in shelves { searches.increment(shelf) }
  }

  for shelf, count in searches {
    if count <= searches_per_sort { continue }
    places = catalog.shelves.ids_on(shelf)
      .filter(place => request.takes_deadline(catalog.tenders[place].deadline))
    sorted[shelf] = in_order(catalog, places)
  }

  sorted
}

// Returns the places of the first tenders that the request could pick because of this interest. It
// may have one more than once.
fn search(
  catalog: Catalog,
  request: Request,
  sorted: SortedShelves,
  interest: Interest,
  shelves: [Shelf],
  is_ruled_out: fn(Text, Supplier) -> Bool,
) -> List<Size> {
  proved require are_sorted(sorted, catalog, request) and catalog.covers(shelves, interest)
  claim every place in result { place < catalog.tenders.size }
  claim if request.limit is some(most) { result.size <= most }
  claim omits_only_crowded_out(
    catalog,
    request.limit,
    place => result.has(place),
    place => { is_missed(catalog, request, interest, is_ruled_out, place) },
  )

  var found = List<Size>()
  for at, shelf in shelves {
    invariant omits_only_crowded_out(
      catalog,
      request.limit,
      place => found.has(place),
      place => {
        is_missed(catalog, request, interest, is_ruled_out, place)
          and any done in shelves[..at] { catalog.shelves.is_on(done, place) }
      },
    )

    found.append(search_shelf(catalog, request, sorted, interest, shelf, is_ruled_out))
  }

  if request.limit is some(most) and found.size > most {
    first_few(catalog, found, most)
  } else {
    found
  }
}

spec fn is_missed(
  catalog: Catalog,
  request: Request,
  interest: Interest,
  is_ruled_out: fn(Text, Supplier) -> Bool,
  place: Int,
) -> Bool {
  catalog.tenders.get(place) is some(tender)
    and catalog.is_listed(place)
    and interest.matches(tender, tender.words())
    and request.takes_deadline(tender.deadline)
    and not is_ruled_out(tender.id, interest.supplier)
}

fn search_shelf(
  catalog: Catalog,
  request: Request,
  sorted: SortedShelves,
  interest: Interest,
  shelf: Shelf,
  is_ruled_out: fn(Text, Supplier) -> Bool,
) -> List<Size> {
  proved require are_sorted(sorted, catalog, request)
  claim every place in result { is_missed(catalog, request, interest, is_ruled_out, place) }
  claim every place in 0..catalog.tenders.size {
    if catalog.shelves.is_on(shelf, place)
        and is_missed(catalog, request, interest, is_ruled_out, place) {
      result.has(place) or crowds_out(catalog, result, request.limit, place)
    }
  }

  is_sorted = sorted.has(shelf)
  places = if is_sorted { sorted[shelf] } else { catalog.shelves.ids_on(shelf) }
  var found = List<Size>()
  for at, place in places {
    invariant not is_sorted or is_in_order(catalog, found)
    invariant every other: Size {
      found.has(other)
        == (places[..at].has(other) and is_missed(catalog, request, interest, is_ruled_out, other))
    }

    if is_sorted and request.limit == found.size { break }
    tender = catalog.tenders[place]
    if catalog.matches(interest, place)
        and request.takes_deadline(tender.deadline)
        and not is_ruled_out(tender.id, interest.supplier) {
      found.push(place)
    }
  }

  found
}

fn first_few(catalog: Catalog, places: [Size], most: Limit) -> List<Size> {
  proved require every place in places { place < catalog.tenders.size }
  claim result.size <= most and every place in result { places.has(place) }
  claim every place in places {
    result.has(place) or crowds_out(catalog, result, most, place)
  }

  var first = in_order(catalog, Set.of(places).into_list())
  first.truncate(most)
  first
}

fn in_order(catalog: Catalog, places: [Size]) -> List<Size> {
  proved require places.all_distinct(place => place)
    and every place in places { place < catalog.tenders.size }
  claim is_permutation(result, places)
  claim every later in 0..result.size {
    every earlier in 0..later {
      comes_before(catalog.tenders[result[earlier]], catalog.tenders[result[later]])
    }
  }

  places.sorted_by(place => (catalog.tenders[place].deadline, catalog.tenders[place].id[..]))
}
