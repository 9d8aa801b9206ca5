// The latest version of every tender, indexed so that an interest is checked against only a few.
//
// Only `refresh` adds to the index, so a feed with no catch-up requests doesn't pay for that.
import ./code
import ./interest { Interest }
import ./postings { CodePath, Postings, is_above, is_path_of, outer_paths, paths_above, paths_of }
import ./tender { Tender }
import ./words { Words }

pub type Side = category | region | outer_region

// One of the index's lists of tenders.
pub data Shelf { side: Side, path: CodePath }

pub type Catalog {
  // A tender keeps its place through all its versions.
  pub readonly tenders: List<Tender> = [],
  places: Map<Text, Size> = Map(),
  // The tenders that are listed are those that have their words here.
  words: List<Words?> = [],
  by_category: Postings<Size> = Postings.new(),  // Also under the categories that its own are in.
  by_region: Postings<Size> = Postings.new(),
  by_outer_region: Postings<Size> = Postings.new(),
}
  claim @words.size == @tenders.size
  claim every place, tender in @tenders { @places.get(tender.id) == place }
  claim every id, place in @places { place < @tenders.size and @tenders[place].id == id }
  // The words are never an earlier version's.
  claim every place, tender in @tenders {
    if @words[place] is some(words) { identical(words, tender.words()) }
  }
  claim every place, tender in @tenders {
    every path: CodePath {
      if @words[place] is not none {
        (not is_above(path, tender.categories) or @by_category.lists_under(path, place))
          and if is_path_of(path, tender.regions) {
            @by_region.lists_under(path, place)
          } else {
            not is_above(path, tender.regions) or @by_outer_region.lists_under(path, place)
          }
      }
    }
  }

pub spec fn Catalog.is_listed(self, place: Int) -> Bool { @words.get(place) is some(some(_)) }

pub fn Catalog.new() -> Catalog {
  claim every id: Text { result.latest(id) is none }

  Catalog {}
}

pub fn Catalog.latest(self, id: Str) -> read Tender? { @tenders[try @places.get(id)] }

// Replaces any tender of the same id.
pub fn Catalog.put(edit self, take tender: Tender) {
  claim @latest((old tender).id) is some(saved) and saved == old tender
  claim every other: Text {
    other == (old tender).id or @latest(other) == (old self).latest(other)
  }

  if @places.get(tender.id) is some(place) {
    if @words[place] is not none { @unlist(place) }
    @tenders[place] = tender
  } else {
    @places[tender.id] = @tenders.size
    @tenders.push(tender)
    @words.push(none)
  }
}

// Lists just the tenders that are open now, even if the clock has been put back.
pub fn Catalog.refresh(edit self, now: Moment) {
  claim identical(@tenders, old @tenders)
  claim every id: Text { @latest(id) == (old self).latest(id) }
  claim every place, tender in @tenders {
    @is_listed(place) == (tender.status is :open and tender.deadline > now)
  }

  for place in 0..@tenders.size {
    is_open = @tenders[place].status is :open and @tenders[place].deadline > now
    if is_open == (@words[place] is not none) { continue }
    if is_open { @list(place) } else { @unlist(place) }
  }
}

fn Catalog.list(edit self, place: Size) {
  claim every other: Int {
    @is_listed(other) == (other == place or (old self).is_listed(other))
  }

  tender = @tenders[place]
  @by_category.add(place, paths_above(tender.categories))
  @by_region.add(place, paths_of(tender.regions))
  @by_outer_region.add(place, outer_paths(tender.regions))
  @words[place] = tender.words()
}

fn Catalog.unlist(edit self, place: Size) {
  claim every other: Int {
    @is_listed(other) == (other != place and (old self).is_listed(other))
  }

  tender = @tenders[place]
  @words[place] = none
  @by_category.remove(place, paths_above(tender.categories))
  @by_region.remove(place, paths_of(tender.regions))
  @by_outer_region.remove(place, outer_paths(tender.regions))
}

// Only ask this of a place that's on a shelf.
pub fn Catalog.matches(self, interest: Interest, place: Size) -> Bool {
  claim @is_listed(place) and result == interest.matches(@tenders[place], @tenders[place].words())

  words = @words[place] else panic("only a listed tender is on a shelf")
  interest.matches(@tenders[place], words)
}

pub spec fn Catalog.is_on(self, shelf: Shelf, place: Size) -> Bool {
  match shelf.side {
    :category => @by_category.lists_under(shelf.path, place)
    :region => @by_region.lists_under(shelf.path, place)
    :outer_region => @by_outer_region.lists_under(shelf.path, place)
  }
}

pub fn Catalog.places_on(self, shelf: Shelf) -> List<Size> {
  claim result.all_distinct(place => place)
  claim every place: Size { result.has(place) == @is_on(shelf, place) }

  match shelf.side {
    :category => @by_category.under(shelf.path)
    :region => @by_region.under(shelf.path)
    :outer_region => @by_outer_region.under(shelf.path)
  }
}

// Says that the shelves have all of the interest's matches between them.
pub spec fn Catalog.covers(self, shelves: [Shelf], interest: Interest) -> Bool {
  every place, tender in @tenders {
    if @is_listed(place)
        and code.accepts(interest.categories, tender.categories)
        and code.overlap(interest.regions, tender.regions) {
      any shelf in shelves { @is_on(shelf, place) }
    }
  }
}

// A match is listed both by category and by region, so the side that has fewer tenders will do.
pub fn Catalog.shelves_for(self, interest: Interest) -> List<Shelf> {
  claim @covers(result, interest)

  prove every tender in @tenders {
    if code.accepts(interest.categories, tender.categories) {
      any path: CodePath {
        is_path_of(path, interest.categories) and is_above(path, tender.categories)
      }
    }
  } by {
    postings.accepted_is_below(interest.categories, tender.categories)
  }

  prove every tender in @tenders {
    if code.overlap(interest.regions, tender.regions) {
      any path: CodePath {
        (is_path_of(path, interest.regions) and is_above(path, tender.regions))
          or (is_path_of(path, tender.regions) and is_above(path, interest.regions))
      }
    }
  } by {
    postings.accepted_is_below(interest.regions, tender.regions)
    postings.accepted_is_below(tender.regions, interest.regions)
  }

  categories = paths_of(interest.categories)
  broader = paths_above(interest.regions)
  regions = paths_of(interest.regions)
  if @by_category.count(categories) <= @by_region.count(broader) + @by_outer_region.count(regions) {
    shelves(:category, @by_category, categories)
  } else {
    shelves(:region, @by_region, broader) + shelves(:outer_region, @by_outer_region, regions)
  }
}

fn shelves(side: Side, postings: Postings<Size>, paths: Set<[Text]>) -> List<Shelf> {
  claim every path: CodePath {
    every place: Size {
      if paths.has(path) and postings.lists_under(path, place) {
        any shelf in result { shelf.side == side and shelf.path == path }
      }
    }
  }

  var found = List<Shelf>()
  for path in paths {
    if postings.has(path) { found.push(Shelf { side, path }) }
  }

  found
}
