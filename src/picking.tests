import ./samples { bridge, day, supplier }
import ./tender { Status }
import ./wishes { Offer, Person, Wish }

// These are in the order of their ids' bytes, which isn't that of their numbers or letters.
table Lot | id: Str {
  ten     | "T-10"
  nine    | "T-9"
  small   | "a"
  accent  | "é"
}

type Day = u8 where it <= 4
type Few = u8 where 1 <= it <= 3
data Edition { offer: Offer, is_canceled: Bool?, deadline: Day, have_letters: Set<Person> }
data Terms { person: Person?, closes_after: Day?, limit: Few? }

fn Edition.status(self) -> Status {
  if @is_canceled == true { :canceled } else { :open }
}

// The model, which goes through README.md's rules for catching up, for one supplier.
fn plain_picks(
  person: Person,
  terms: Terms,
  wishes: [Wish],
  editions: Map<Lot, Edition>,
  today: Day,
) -> List<Lot> {
  var lots = List<Lot>()
  if (terms.person else person) != person { return lots }
  for deadline in u8(0)..=4 {
    for lot in Lot.all {
      edition = editions.get(lot) else continue
      if edition.deadline == deadline
          and edition.status() is :open
          and wishes.any(wish => wish.person == person and wish.wants(edition.offer))
          and deadline > max(today, terms.closes_after else 0)
          and not edition.have_letters.has(person) {
        lots.push(lot)
      }
    }
  }

  if terms.limit is some(limit) { lots.truncate(Int(limit)) }
  lots
}

fn check_picks(wishes: [Wish], editions: Map<Lot, Edition>, terms: Terms, today: Day) {
  var index = Index.new(), catalog = Catalog.new(), letters = Set<(Text, Supplier)>()

  // With many interests, the shelves are sorted, and their searches stop early.
  copies = each(1, searches_per_sort + 1)
  for at, wish in wishes {
    for number in 0..copies {
      index.save(interest.Interest { ..wish.interest(), name: "{at}.{number}" })
    }
  }

  for lot, edition in editions {
    deadline = day(edition.deadline)
    catalog.put(Tender { ..edition.offer.tender(), id: lot.id, status: edition.status(), deadline })
    for person in edition.have_letters { letters.add((copy lot.id, supplier(person.name))) }
  }

  var expected = List<Pick>()
  for lot in editions.keys().sorted_by(lot => (editions[lot].deadline, Int(lot))) {
    people = Person.all.filter(who => plain_picks(who, terms, wishes, editions, today).has(lot))
    suppliers = people.map(person => supplier(person.name))
    if people.size > 0 {
      expected.push(Pick { tender: lot.id, version: 1, suppliers })
    }
  }

  request = Request {
    id: "C-1",
    supplier: terms.person.map(person => supplier(person.name)),
    closes_after: terms.closes_after.map(number => day(number)),
    limit: if terms.limit is some(limit) { Int(limit) } else { none },
  }

  picks = pick(request, index, edit catalog, day(today), (id, to) => letters.has((id, to)))
  expect picks == expected
}

test "a request picks what a plain model does" (
  wishes: List<Wish>,
  editions: Map<Lot, Edition>,
  terms: Terms,
  today: Day,
) {
  check_picks(wishes, editions, terms, today)
}

// Otherwise few suppliers have enough matches to reach a limit.
test "a request picks what a plain model does when every interest matches every tender" (
  people: List<Person>,
  editions: Map<Lot, Edition>,
  terms: Terms,
) {
  wishes = people.map(person => {
    Wish {
      person,
      label: :first,
      categories: [],
      regions: [],
      low: none,
      width: none,
      excluded: none,
    }
  })

  check_picks(wishes, editions, terms, 0)
}

test "a tender isn't picked at the moment of its deadline" {
  var index = Index.new(), catalog = Catalog.new()
  index.save(interest.Interest { supplier: supplier("ann"), name: "all" })
  catalog.put(bridge())
  for (now, count) in [(day(30) - 1ms, 1), (day(30), 0)] {
    expect pick(Request { id: "C-1" }, index, edit catalog, now, (_, _) => false).size == count
  }
}
