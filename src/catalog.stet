// The latest version of every tender, indexed so that an interest is checked against only a few.
//
// Only `refresh` adds to the index, so a feed with no catch-up requests doesn't pay for that.
import ./code
import ./interest { Interest }
import ./shelves { Shelf, Shelves }
import ./tender { Tender }
import ./words { Words }

pub type Catalog {
  // A tender keeps its place through all its versions.
  pub readonly tenders: List<Tender> = [],
  places: Map<Text, Size> = Map(),
  // The tenders that are listed are those that have their words here.
  words: List<Words?> = [],
  pub readonly shelves: Shelves<Size> = Shelves.new(:tenders),  // These hold places.
}
  claim @shelves.stock is :tenders
  claim @words.size == @tenders.size
  claim every place, tender in @tenders { @places.get(tender.id) == place }
  claim every id, place in @places { place < @tenders.size and @tenders[place].id == id }
  // The words are never an earlier version's.
  claim every place, tender in @tenders {
    if @words[place] is some(words) { identical(words, tender.words()) }
  }
  claim every place, tender in @tenders {
    if @words[place] is not none { @shelves.lists(place, tender.categories, tender.regions) }
  }

pub spec fn Catalog.is_listed(self, place: Int) -> Bool { @words.get(place) is some(some(_)) }

pub fn Catalog.new() -> Catalog {
  claim every id: Text { result.latest(id) is none }

  Catalog {}
}

pub fn Catalog.latest(self, id: Str) -> read Tender? { @tenders[try @places.get(id)] }

// Replaces any tender of the same id.
pub fn Catalog.put(edit self, take tender: Tender) {
  claim @latest((old tender).id) is some(saved) and saved == old tender
  claim every other: Text {
    other == (old tender).id or @latest(other) == (old self).latest(other)
  }

  if @places.get(tender.id) is some(place) {
    if @words[place] is not none { @unlist(place) }
    @tenders[place] = tender
  } else {
    @places[tender.id] = @tenders.size
    @tenders.push(tender)
    @words.push(none)
  }
}

// Lists just the tenders that are open now, even if the clock has been put back.
pub fn Catalog.refresh(edit self, now: Moment) {
  claim identical(@tenders, old @tenders)
  claim every id: Text { @latest(id) == (old self).latest(id) }
  claim every place, tender in @tenders {
    @is_listed(place) == (tender.status is :open and tender.deadline > now)
  }

  for place in 0..@tenders.size {
    is_open = @tenders[place].status is :open and @tenders[place].deadline > now
    if is_open == (@words[place] is not none) { continue }
    if is_open { @list(place) } else { @unlist(place) }
  }
}

fn Catalog.list(edit self, place: Size) {
  claim every other: Int {
    @is_listed(other) == (other == place or (old self).is_listed(other))
  }

  tender = @tenders[place]
  @shelves.add(place, tender.categories, tender.regions)
  @words[place] = tender.words()
}

fn Catalog.unlist(edit self, place: Size) {
  claim every other: Int {
    @is_listed(other) == (other != place and (old self).is_listed(other))
  }

  tender = @tenders[place]
  @words[place] = none
  @shelves.remove(place, tender.categories, tender.regions)
}

// Only ask this of a place that's on a shelf.
pub fn Catalog.matches(self, interest: Interest, place: Size) -> Bool {
  claim @is_listed(place) and result == interest.matches(@tenders[place], @tenders[place].words())

  words = @words[place] else panic("only a listed tender is on a shelf")
  interest.matches(@tenders[place], words)
}

// Says that the shelves have all of the interest's matches between them.
pub spec fn Catalog.covers(self, shelves: [Shelf], interest: Interest) -> Bool {
  every place, tender in @tenders {
    if @is_listed(place)
        and code.accepts(interest.categories, tender.categories)
        and code.overlap(interest.regions, tender.regions) {
      any shelf in shelves { @shelves.is_on(shelf, place) }
    }
  }
}

pub fn Catalog.shelves_for(self, interest: Interest) -> List<Shelf> {
  claim @covers(result, interest)

  @shelves.to_search(interest.categories, interest.regions)
}
