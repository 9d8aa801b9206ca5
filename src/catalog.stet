// The latest version of every tender, indexed so that an interest is checked against only a few.
//
// Only `refresh` adds to the index, so a feed with no catch-up requests doesn't pay for that.
import ./interest { Interest }
import ./postings { Postings, outer_paths, paths_above, paths_of }
import ./tender { Tender }
import ./words { Words }

pub type Catalog {
  // A tender keeps its place through all its versions.
  pub readonly tenders: List<Tender> = [],
  places: Map<Text, Size> = Map(),
  // The tenders that are listed are those that have their words here.
  words: List<Words?> = [],
  by_category: Postings<Size> = Postings.new(),  // Also under the categories that its own are in.
  by_region: Postings<Size> = Postings.new(),
  by_outer_region: Postings<Size> = Postings.new(),
}

pub fn Catalog.new() -> Catalog { Catalog {} }

pub fn Catalog.latest(self, id: Str) -> read Tender? { @tenders[try @places.get(id)] }

// Replaces any tender of the same id.
pub fn Catalog.put(edit self, take tender: Tender) {
  if @places.get(tender.id) is some(place) {
    if @words[place] is not none { @unlist(place) }
    @tenders[place] = tender
  } else {
    @places[tender.id] = @tenders.size
    @tenders.push(tender)
    @words.push(none)
  }
}

// Lists just the tenders that are open now, even if the clock has been put back.
pub fn Catalog.refresh(edit self, now: Moment) {
  for place in 0..@tenders.size {
    is_open = @tenders[place].status is :open and @tenders[place].deadline > now
    if is_open == (@words[place] is not none) { continue }
    if is_open { @list(place) } else { @unlist(place) }
  }
}

fn Catalog.list(edit self, place: Size) {
  tender = @tenders[place]
  @by_category.add(place, paths_above(tender.categories))
  @by_region.add(place, paths_of(tender.regions))
  @by_outer_region.add(place, outer_paths(tender.regions))
  @words[place] = tender.words()
}

fn Catalog.unlist(edit self, place: Size) {
  tender = @tenders[place]
  @words[place] = none
  @by_category.remove(place, paths_above(tender.categories))
  @by_region.remove(place, paths_of(tender.regions))
  @by_outer_region.remove(place, outer_paths(tender.regions))
}

// Returns the places of the listed tenders that match the interest, some perhaps more than once.
pub fn Catalog.matches(self, interest: Interest) -> List<Size> {
  @candidates(interest).filter(place => {
    words = @words[place] else panic("only a listed tender is a candidate")
    interest.matches(@tenders[place], words)
  })
}

// A match is listed both by category and by region, so the shorter list will do.
fn Catalog.candidates(self, interest: Interest) -> List<Size> {
  categories = paths_of(interest.categories)
  broader = paths_above(interest.regions)
  regions = paths_of(interest.regions)
  if @by_category.count(categories) <= @by_region.count(broader) + @by_outer_region.count(regions) {
    @by_category.find(categories)
  } else {
    @by_region.find(broader) + @by_outer_region.find(regions)
  }
}
