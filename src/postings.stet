// Lists interests under the codes that they name, either their categories or their regions.
import ./code { Code }
import ./interest { InterestId }

// A code's first levels. The empty path is above every code, and lists the interests that name
// none.
pub type CodePath = List<Text>

// A deeper code is listed under this many of its levels. A lookup hashes each path above a code,
// which would otherwise take time in the square of its depth.
const max_path_size = 8

fn path_size(code: Code) -> Int { min(code.levels.size, max_path_size) }

pub type Postings { lists: Map<CodePath, Set<InterestId>> = Map() }

pub fn Postings.new() -> Postings { Postings {} }

pub spec fn Postings.lists_under(self, path: CodePath, id: InterestId) -> Bool {
  @lists.get(path) is some(ids) and ids.has(id)
}

// Says that the interest is listed under all of its codes.
pub spec fn Postings.has(self, id: InterestId, wanted: [Code]) -> Bool {
  if wanted.size == 0 {
    @lists_under([], id)
  } else {
    every code in wanted { @lists_under(code.levels[..path_size(code)], id) }
  }
}

// Says that every other interest is listed just as it was.
pub spec fn Postings.differs_only_in(self, before: Postings, id: InterestId) -> Bool {
  every path: CodePath {
    every other: InterestId {
      other == id or @lists_under(path, other) == before.lists_under(path, other)
    }
  }
}

pub fn Postings.add(edit self, id: InterestId, wanted: [Code]) {
  claim @has(id, wanted) and @differs_only_in(old self, id)

  paths = paths_of(wanted)
  for at, path in paths {
    invariant @differs_only_in(old self, id)
    invariant every done in 0..at { @lists_under(paths[done], id) }

    @lists.get_or_insert(path, Set()).add(id)
  }
}

pub fn Postings.remove(edit self, id: InterestId, wanted: [Code]) {
  claim @differs_only_in(old self, id)

  for path in paths_of(wanted) {
    edit ids = @lists.get(path) else continue  // An interest may name a code twice.
    ids.swap_remove(id)
    if ids.is_empty() { _ = @lists.swap_remove(path) }
  }
}

// Returns each interest that accepts these codes, and any that differs only in the levels that
// aren't listed. One that's found in several ways is repeated.
pub fn Postings.find(self, offered: [Code]) -> List<InterestId> {
  claim every path: CodePath {
    every id: InterestId {
      if is_above(path, offered) and @lists_under(path, id) { result.has(id) }
    }
  }

  var found = List<InterestId>()
  for path in paths_above(offered) {
    for id in @lists.get(path) else continue { found.push(id) }
  }

  found
}

// Returns how many interests `find` would, without visiting them.
pub fn Postings.count(self, offered: [Code]) -> Int {
  paths_above(offered).keys().sum(path => @lists.get(path)?.size else 0)
}

fn paths_of(wanted: [Code]) -> List<CodePath> {
  if wanted.is_empty() { [[]] } else { wanted.map(code => copy code.levels[..path_size(code)]) }
}

pub spec fn is_above(path: CodePath, offered: [Code]) -> Bool {
  path.size == 0 or any code in offered {
    path.size <= path_size(code) and code.levels[..path.size] == path
  }
}

// Returns the paths of these codes, and of all that they're nested in.
fn paths_above(offered: [Code]) -> Set<[Text]> {
  claim every path: CodePath {
    if is_above(path, offered) { result.has(path) }
  }

  var paths = Set<[Text]>()
  paths.put([])
  for at, code in offered {
    for depth in 1..path_size(code) + 1 {
      invariant every path: CodePath {
        if is_above(path, offered[..at]) { paths.has(path) }
      }

      invariant every path: CodePath {
        if path.size < depth and code.levels[..path.size] == path { paths.has(path) }
      }

      paths.put(code.levels[..depth])
    }
  }

  paths
}
