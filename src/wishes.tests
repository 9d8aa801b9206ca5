// Interests and tenders for tests to generate, and a plain model of which of them match.
import ./interest { Interest }
import ./samples { bridge, codes, supplier }
import ./tender { Tender }
import ./words { Phrase }

// Few values, so that generated interests and tenders often overlap.
pub table Place | path: Str {
  a             | "a"
  a_b           | "a/b"
  a_b_c         | "a/b/c"
  a_bc          | "a/bc"
  b             | "b"
  deep          | "a/b/c/d/e/f/g/h"
  deeper        | "a/b/c/d/e/f/g/h/i"
  beside        | "a/b/c/d/e/f/g/h/j"
  deepest       | "a/b/c/d/e/f/g/h/i/j"
}

pub type Places = List<Place> where it.size <= 3
pub type Person = ann | bo | cy
pub type Label = first | second
pub type Word = salt | sand
pub type Amount = u8 where it <= 3

pub data Wish {
  person: Person,
  label: Label,
  categories: Places,
  regions: Places,
  low: Amount?,
  width: Amount?,
  excluded: Word?,
}

pub data Offer { categories: Places, regions: Places, value: Amount?, title: Word }

fn Wish.high(self) -> u8? { (@low else 0) + try @width }

pub fn Wish.interest(self) -> Interest {
  Interest {
    supplier: supplier(@person.name),
    name: @label.name,
    categories: @categories.flat_map(place => codes(place.path)),
    regions: @regions.flat_map(place => codes(place.path)),
    min_value: @low.map(amount => samples.money(amount)),
    max_value: @high().map(amount => samples.money(amount)),
    excluded_words: if @excluded is some(word) {
      [Phrase.read(word.name) else panic("that's a word")]
    } else {
      []
    },
  }
}

pub fn Offer.tender(self) -> Tender {
  Tender {
    ..bridge(),
    title: "Road {@title.name}",
    categories: @categories.flat_map(place => codes(place.path)),
    regions: @regions.flat_map(place => codes(place.path)),
    value: @value.map(amount => samples.money(amount)),
  }
}

// The model, which uses none of the program's rules.
fn overlaps(wanted: [Place], offered: [Place]) -> Bool {
  wanted.size == 0
    or wanted.any(outer => offered.any(inner => "{inner.path}/".starts_with("{outer.path}/")))
}

fn share_ground(wanted: [Place], offered: [Place]) -> Bool {
  wanted.size == 0 or offered.size == 0 or wanted.any(a => offered.any(b => {
    "{a.path}/".starts_with("{b.path}/") or "{b.path}/".starts_with("{a.path}/")
  }))
}

pub fn Wish.wants(self, offer: Offer) -> Bool {
  if offer.value is some(value) and not (@low else 0) <= value <= (@high() else 255) {
    return false
  }

  overlaps(@categories, offer.categories)
    and share_ground(@regions, offer.regions)
    and @excluded != offer.title
}
