// Lists interests or tenders by category and by region, so that one of the other kind is checked
// against only a few of them.
import ./code { Code }
import ./postings { CodePath, Postings, is_above, is_path_of, outer_paths, paths_above, paths_of }

// What's on the shelves.
pub type Stock = interests | tenders

// Regions nest both ways, so they take two sides. Something in uk/wales is on the `region` shelf
// uk/wales, where a search for uk/wales or any region inside it looks. It's also on the
// `outer_region` shelves uk and the empty path, where a search for uk or for no region looks.
pub type Side = category | region | outer_region

// One list of ids.
pub data Shelf { side: Side, path: CodePath }

pub type Shelves<Id: Key + Copy + Owned> {
  pub readonly stock: Stock,
  by_category: Postings<Id> = Postings.new(),
  by_region: Postings<Id> = Postings.new(),
  by_outer_region: Postings<Id> = Postings.new(),
}
  claim every method { @stock == old @stock }

pub fn Shelves.new(stock: Stock) -> Shelves<Id> { Shelves { stock } }

pub spec fn Shelves.is_on(self, shelf: Shelf, id: Id) -> Bool {
  match shelf.side {
    :category => @by_category.lists_under(shelf.path, id)
    :region => @by_region.lists_under(shelf.path, id)
    :outer_region => @by_outer_region.lists_under(shelf.path, id)
  }
}

// Says that the id is on every shelf that these categories and regions call for.
pub spec fn Shelves.lists(self, id: Id, categories: [Code], regions: [Code]) -> Bool {
  every path: CodePath {
    is_category = match @stock {
      :interests => is_path_of(path, categories)
      :tenders => is_above(path, categories)
    }

    (not is_category or @by_category.lists_under(path, id))
      and if is_path_of(path, regions) {
        @by_region.lists_under(path, id)
      } else {
        not is_above(path, regions) or @by_outer_region.lists_under(path, id)
      }
  }
}

// Says that every other id is listed just as it was.
pub spec fn Shelves.differs_only_in(self, before: Shelves<Id>, id: Id) -> Bool {
  @by_category.differs_only_in(before.by_category, id)
    and @by_region.differs_only_in(before.by_region, id)
    and @by_outer_region.differs_only_in(before.by_outer_region, id)
}

// Categories only nest one way: a tender's is inside an interest's. So a tender is listed under all
// the paths above its own, or looks under them, and an interest only uses its own.
fn Stock.paths_to_list(self, categories: [Code]) -> Set<[Text]> {
  if self is :tenders { paths_above(categories) } else { paths_of(categories) }
}

fn Stock.paths_to_search(self, categories: [Code]) -> Set<[Text]> {
  if self is :tenders { paths_of(categories) } else { paths_above(categories) }
}

pub fn Shelves.add(edit self, id: Id, categories: [Code], regions: [Code]) {
  claim @lists(id, categories, regions) and @differs_only_in(old self, id)

  @by_category.add(id, @stock.paths_to_list(categories))
  @by_region.add(id, paths_of(regions))
  @by_outer_region.add(id, outer_paths(regions))
}

// Pass the categories and regions that it was added with.
pub fn Shelves.remove(edit self, id: Id, categories: [Code], regions: [Code]) {
  claim @differs_only_in(old self, id)

  @by_category.remove(id, @stock.paths_to_list(categories))
  @by_region.remove(id, paths_of(regions))
  @by_outer_region.remove(id, outer_paths(regions))
}

// Returns none if the shelf is empty.
pub fn Shelves.get(self, shelf: Shelf) -> read Set<Id>? {
  from self
  claim every id: Id { (result is some(ids) and ids.has(id)) == @is_on(shelf, id) }

  match shelf.side {
    :category => @by_category.under(shelf.path)
    :region => @by_region.under(shelf.path)
    :outer_region => @by_outer_region.under(shelf.path)
  }
}

pub fn Shelves.ids_on(self, shelf: Shelf) -> List<Id> {
  claim result.all_distinct(id => id)
  claim every id: Id { result.has(id) == @is_on(shelf, id) }

  (@get(shelf) else return []).keys()
}

// Says that the id is listed with categories and regions that match these.
pub spec fn Shelves.lists_match(self, id: Id, categories: [Code], regions: [Code]) -> Bool {
  any its_categories: List<Code> {
    any its_regions: List<Code> {
      @lists(id, its_categories, its_regions)
        and @stock.matches(its_categories, its_regions, categories, regions)
    }
  }
}

// Says that something listed with the first categories and regions matches a search for the others.
spec fn Stock.matches(
  self,
  its_categories: [Code],
  its_regions: [Code],
  categories: [Code],
  regions: [Code],
) -> Bool {
  match self {
    :interests => code.accepts(its_categories, categories) and code.overlap(its_regions, regions)
    :tenders => code.accepts(categories, its_categories) and code.overlap(regions, its_regions)
  }
}

// Returns shelves that between them have every match for these categories and regions. A match is
// listed both by category and by region, so the side that has fewer ids will do.
pub fn Shelves.to_search(self, categories: [Code], regions: [Code]) -> List<Shelf> {
  claim every id: Id {
    if @lists_match(id, categories, regions) {
      any shelf in result { @is_on(shelf, id) }
    }
  }

  paths = @stock.paths_to_search(categories)
  broader = paths_above(regions)
  same = paths_of(regions)

  // Each match is under one of the paths by category, and also under one of those by region.
  prove every id: Id {
    every its_categories: List<Code> {
      every its_regions: List<Code> {
        if @lists(id, its_categories, its_regions)
            and @stock.matches(its_categories, its_regions, categories, regions) {
          (any path: CodePath { paths.has(path) and @by_category.lists_under(path, id) })
            and any path: CodePath {
              (broader.has(path) and @by_region.lists_under(path, id))
                or (same.has(path) and @by_outer_region.lists_under(path, id))
            }
        }
      }
    }
  } by {
    postings.accepted_is_below(categories, its_categories)
    postings.accepted_is_below(its_categories, categories)
    postings.accepted_is_below(regions, its_regions)
    postings.accepted_is_below(its_regions, regions)
  }

  if @by_category.count(paths) <= @by_region.count(broader) + @by_outer_region.count(same) {
    in_use(:category, @by_category, paths)
  } else {
    in_use(:region, @by_region, broader) + in_use(:outer_region, @by_outer_region, same)
  }
}

// Returns the shelves at these paths, apart from the empty ones.
fn in_use<Id: Key + Copy + Owned>(
  side: Side,
  postings: Postings<Id>,
  paths: Set<[Text]>,
) -> List<Shelf> {
  claim every path: CodePath {
    every id: Id {
      if paths.has(path) and postings.lists_under(path, id) {
        any shelf in result { shelf.side == side and shelf.path == path }
      }
    }
  }

  var found = List<Shelf>()
  for path in paths {
    if postings.under(path) is not none { found.push(Shelf { side, path }) }
  }

  found
}
