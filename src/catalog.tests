import ./samples { bridge, codes, day, supplier }
import ./tender { Status }
import ./wishes { Offer, Wish }

type Lot = one | two | three
type Day = u8 where it <= 3
data Edition { lot: Lot, offer: Offer, status: Status, deadline: Day }

fn Catalog.candidates(self, interest: Interest) -> List<Size> {
  @shelves_for(interest).flat_map(shelf => @shelves.ids_on(shelf))
}

// The days come in any order, as if the clock were put back.
data Round { editions: List<Edition>, today: Day, wish: Wish }

test "the catalog finds what checking every tender would" (rounds: List<Round>) {
  var catalog = Catalog.new(), latest = Map<Lot, Edition>()
  for round in rounds {
    for edition in round.editions {
      latest[edition.lot] = edition
      catalog.put(Tender {
        ..edition.offer.tender(),
        id: edition.lot.name,
        status: edition.status,
        deadline: day(edition.deadline),
      })
    }

    expected = latest.values().filter(edition => {
      edition.status is :open and edition.deadline > round.today and round.wish.wants(edition.offer)
    })

    catalog.refresh(day(round.today))
    interest = round.wish.interest()
    places = catalog.candidates(interest).filter(place => catalog.matches(interest, place))
    found = places.map(place => catalog.tenders[place].id)
    expect Set.of(found.map(id => id[..])) == Set.of(expected.map(edition => edition.lot.name))
  }
}

test "a tender that has closed, or is in another region, isn't even looked at" {
  var catalog = Catalog.new()
  for id in ["fr", "uk", "uk/scotland", "uk/wales", "uk/wales/conwy"] {
    catalog.put(Tender { ..bridge(), id, regions: codes(id) })
  }

  catalog.put(Tender { ..bridge(), id: "closed", deadline: day(1) })
  catalog.refresh(day(0))
  catalog.refresh(day(1))
  interest = Interest { supplier: supplier("ann"), name: "mine", regions: codes("uk/wales") }
  expect catalog.candidates(interest).map(place => catalog.tenders[place].id)
    == ["uk", "uk/wales", "uk/wales/conwy"]
}
