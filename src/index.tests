import ./samples { bridge, codes, supplier }
import ./words { Phrase }

// Few values, so that generated interests and tenders often overlap.
table Place | path: Str {
  a         | "a"
  a_b       | "a/b"
  a_b_c     | "a/b/c"
  a_bc      | "a/bc"
  b         | "b"
  deep      | "a/b/c/d/e/f/g/h"
  deeper    | "a/b/c/d/e/f/g/h/i"
  beside    | "a/b/c/d/e/f/g/h/j"
  deepest   | "a/b/c/d/e/f/g/h/i/j"
}

type Places = List<Place> where it.size <= 3
type Person = ann | bo | cy
type Label = first | second
type Word = salt | sand
type Amount = u8 where it <= 3

data Wish {
  person: Person,
  label: Label,
  categories: Places,
  regions: Places,
  low: Amount?,
  width: Amount?,
  excluded: Word?,
}

data Offer { categories: Places, regions: Places, value: Amount?, title: Word }
type Step = save(Wish) | remove(Person, Label) | publish(Offer)

fn Wish.high(self) -> u8? { (@low else 0) + try @width }

fn Wish.interest(self) -> Interest {
  Interest {
    supplier: supplier(@person.name),
    name: @label.name,
    categories: @categories.flat_map(place => codes(place.path)),
    regions: @regions.flat_map(place => codes(place.path)),
    min_value: @low.map(amount => samples.money(amount)),
    max_value: @high().map(amount => samples.money(amount)),
    excluded_words: if @excluded is some(word) {
      [Phrase.read(word.name) else panic("that's a word")]
    } else {
      []
    },
  }
}

fn Offer.tender(self) -> Tender {
  Tender {
    ..bridge(),
    title: "Road {@title.name}",
    categories: @categories.flat_map(place => codes(place.path)),
    regions: @regions.flat_map(place => codes(place.path)),
    value: @value.map(amount => samples.money(amount)),
  }
}

// The model, which uses none of the program's rules.
fn overlaps(wanted: [Place], offered: [Place]) -> Bool {
  wanted.size == 0
    or wanted.any(outer => offered.any(inner => "{inner.path}/".starts_with("{outer.path}/")))
}

fn share_ground(wanted: [Place], offered: [Place]) -> Bool {
  wanted.size == 0 or offered.size == 0 or wanted.any(a => offered.any(b => {
    "{a.path}/".starts_with("{b.path}/") or "{b.path}/".starts_with("{a.path}/")
  }))
}

fn Wish.wants(self, offer: Offer) -> Bool {
  if offer.value is some(value) and not (@low else 0) <= value <= (@high() else 255) {
    return false
  }

  overlaps(@categories, offer.categories)
    and share_ground(@regions, offer.regions)
    and @excluded != offer.title
}

test "the index finds what checking every interest would" (steps: List<Step>, last: Offer) {
  var index = Index.new(), wishes = List<Wish>()
  for step in steps + [:publish(last)] {
    match step {
      :save(wish) => {
        index.save(wish.interest())
        wishes.retain(other => other.person != wish.person or other.label != wish.label)
        wishes.push(wish)
      }
      :remove(person, label) => {
        index.remove(InterestId { supplier: supplier(person.name), name: label.name })
        wishes.retain(other => other.person != person or other.label != label)
      }
      :publish(offer) => {
        expected = wishes.filter(wish => wish.wants(offer)).map(wish => supplier(wish.person.name))
        expect index.matches(offer.tender()) == Set.of(expected)
      }
    }
  }
}

test "an interest in another category or region isn't even looked at" {
  var index = Index.new()
  ann = supplier("ann")
  index.save(Interest { supplier: ann, name: "far", regions: codes("fr") })
  index.save(Interest { supplier: ann, name: "farther", regions: codes("nz") })
  index.save(Interest { supplier: ann, name: "near", regions: codes("uk") })
  index.save(Interest { supplier: ann, name: "next door", regions: codes("uk/scotland") })
  index.save(Interest { supplier: ann, name: "same", regions: codes("uk/wales") })
  index.save(Interest { supplier: ann, name: "inside", regions: codes("uk/wales/conwy") })
  expect index.candidates(bridge()).map(id => id.name) == ["near", "same", "inside"]
}
