// Lists interests or tenders under the paths of their categories or their regions.
import ./code { Code }

// A code's first levels. The empty path is above every code, and lists those that name none.
pub type CodePath = List<Text>

// A deeper code is listed under this many of its levels. A lookup hashes each path above a code,
// which would otherwise take time in the square of its depth.
const max_path_size = 8

fn path_size(code: Code) -> Int { min(code.levels.size, max_path_size) }

pub type Postings<Id: Key + Copy + Owned> { lists: Map<CodePath, Set<Id>> = Map() }

pub fn Postings.new() -> Postings<Id> { Postings {} }

pub spec fn Postings.lists_under(self, path: CodePath, id: Id) -> Bool {
  @lists.get(path) is some(ids) and ids.has(id)
}

// Says that every other id is listed just as it was.
pub spec fn Postings.differs_only_in(self, before: Postings<Id>, id: Id) -> Bool {
  every path: CodePath {
    every other: Id {
      other == id or @lists_under(path, other) == before.lists_under(path, other)
    }
  }
}

pub fn Postings.add(edit self, id: Id, paths: Set<[Text]>) {
  claim @differs_only_in(old self, id)
  claim every path: CodePath {
    if paths.has(path) { @lists_under(path, id) }
  }

  for path in paths { @lists.get_or_insert(path, Set()).add(id) }
}

pub fn Postings.remove(edit self, id: Id, paths: Set<[Text]>) {
  claim @differs_only_in(old self, id)

  for path in paths {
    edit ids = @lists.get(path) else continue
    ids.swap_remove(id)
    if ids.is_empty() { _ = @lists.swap_remove(path) }
  }
}

pub fn Postings.under(self, path: [Text]) -> read Set<Id>? {
  from self

  @lists.get(path)
}

// Returns how many ids are listed under these paths, once for each, without visiting them.
pub fn Postings.count(self, paths: Set<[Text]>) -> Int {
  paths.keys().sum(path => @lists.get(path)?.size else 0)
}

pub spec fn is_path_of(path: CodePath, codes: [Code]) -> Bool {
  if codes.size == 0 {
    path.size == 0
  } else {
    any code in codes { code.levels[..path_size(code)] == path }
  }
}

// Returns the paths of these codes, or the empty path if there are none.
pub fn paths_of(codes: [Code]) -> Set<[Text]> {
  claim every path: CodePath { result.has(path) == is_path_of(path, codes) }

  var paths = Set<[Text]>()
  if codes.is_empty() { paths.put([]) }
  for code in codes { paths.put(code.levels[..path_size(code)]) }
  paths
}

pub spec fn is_above(path: CodePath, codes: [Code]) -> Bool {
  path.size == 0 or any code in codes {
    path.size <= path_size(code) and code.levels[..path.size] == path
  }
}

// Returns the paths of these codes, and of all that they're nested in.
pub fn paths_above(codes: [Code]) -> Set<[Text]> {
  claim every path: CodePath {
    if is_above(path, codes) { result.has(path) }
  }

  var paths = Set<[Text]>()
  paths.put([])
  for at, code in codes {
    for depth in 1..path_size(code) + 1 {
      invariant every path: CodePath {
        if is_above(path, codes[..at]) { paths.has(path) }
      }

      invariant every path: CodePath {
        if path.size < depth and code.levels[..path.size] == path { paths.has(path) }
      }

      paths.put(code.levels[..depth])
    }
  }

  paths
}

// Returns the paths that these codes are nested in, without their own.
pub fn outer_paths(codes: [Code]) -> Set<[Text]> { paths_above(codes).difference(paths_of(codes)) }

// A code that covers another is listed under a path that's above it.
pub proof fn accepted_is_below(wanted: [Code], offered: [Code]) {
  claim if code.accepts(wanted, offered) {
    any path: CodePath { is_path_of(path, wanted) and is_above(path, offered) }
  }

  prove every outer in wanted {
    every inner in offered {
      if outer.levels.is_prefix_of(inner.levels) {
        is_path_of(outer.levels[..path_size(outer)], wanted)
          and is_above(outer.levels[..path_size(outer)], offered)
      }
    }
  }
}
