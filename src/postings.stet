// Lists interests under the codes that they name, either their categories or their regions.
import ./code { Code }
import ./interest { InterestId }

// A code's levels. The empty path is above every code, and lists the interests that name none.
type CodePath = List<Text>

pub type Postings { lists: Map<CodePath, Set<InterestId>> = Map() }

pub fn Postings.new() -> Postings { Postings {} }

pub fn Postings.add(edit self, id: InterestId, wanted: [Code]) {
  for path in paths_of(wanted) { @lists.get_or_insert(path, Set()).add(id) }
}

pub fn Postings.remove(edit self, id: InterestId, wanted: [Code]) {
  for path in paths_of(wanted) {
    edit ids = @lists.get(path) else continue  // An interest may name a code twice.
    ids.swap_remove(id)
    if ids.is_empty() { _ = @lists.swap_remove(path) }
  }
}

// Returns each interest that accepts these codes. One that does so in several ways is repeated.
pub fn Postings.find(self, offered: [Code]) -> List<InterestId> {
  var found = List<InterestId>()
  for path in paths_above(offered) {
    for id in @lists.get(path) else continue { found.push(id) }
  }

  found
}

// Returns how many interests `find` would, without visiting them.
pub fn Postings.count(self, offered: [Code]) -> Int {
  paths_above(offered).keys().sum(path => @lists.get(path)?.size else 0)
}

fn paths_of(wanted: [Code]) -> List<CodePath> {
  if wanted.is_empty() { [[]] } else { wanted.map(code => copy code.levels) }
}

// Returns the paths of these codes, and of all that they're nested in.
fn paths_above(offered: [Code]) -> Set<CodePath> {
  var paths = Set<CodePath>()
  paths.put([])
  for code in offered {
    for depth in 1..code.levels.size + 1 { paths.add(code.levels[..depth]) }
  }

  paths
}
