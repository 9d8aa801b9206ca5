// Nested categories and regions, such as works/roads/bridges or uk/wales.
import unicode

// The levels go from the broadest to the narrowest.
pub type Code { pub readonly levels: List<Text> }

pub Code is Shown, FromText {
  misfit = "must be names with a slash between them, such as works/roads"

  fn text(self) -> Text { @levels.join("/") }

  // Case and the spaces around a level don't count.
  fn read(text: Str) -> Code? {
    levels = text.split('/').map(level => unicode.name_key(level))
    if levels.any(level => level.is_empty()) { none } else { Code { levels } }
  }
}

// Returns whether `inner` is this code, or is nested in it at any depth.
pub fn Code.covers(self, inner: Code) -> Bool {
  @levels.size <= inner.levels.size and inner.levels[..@levels.size] == @levels
}

// Returns whether any of the wanted codes covers one that's offered. Naming none accepts anything.
pub fn accepts(wanted: [Code], offered: [Code]) -> Bool {
  claim result
    == (wanted.size == 0 or any outer in wanted {
      any inner in offered { outer.levels.is_prefix_of(inner.levels) }
    })

  wanted.is_empty() or wanted.any(outer => offered.any(inner => outer.covers(inner)))
}

// Returns whether a code on either side covers one on the other. Naming none overlaps anything.
pub fn overlap(wanted: [Code], offered: [Code]) -> Bool {
  claim result
    == (wanted.size == 0 or offered.size == 0 or any a in wanted {
      any b in offered {
        a.levels.is_prefix_of(b.levels) or b.levels.is_prefix_of(a.levels)
      }
    })

  accepts(wanted, offered) or accepts(offered, wanted)
}
