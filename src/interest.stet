// A supplier's saved interest, and the rule for whether it matches a tender.
import json { Json }
import smtp
import ./code { Code }
import ./tender { Money, Name, Tender }
import ./words { Phrase, Words }

// A supplier is known by their mail address, in lower case.
pub type Supplier { pub readonly address: Text }

pub Supplier is Ordered

pub Supplier is Shown, FromText {
  misfit = "must be a mail address"

  fn text(self) -> Text { copy @address }

  fn read(text: Str) -> Supplier? {
    _ = try smtp.Address.parse(text)
    Supplier { address: text.lower_ascii() }
  }
}

// Each supplier chooses the names of their own interests.
pub data InterestId { supplier: Supplier, name: Name }

pub data Interest {
  supplier: Supplier,
  name: Name,
  categories: List<Code> = [],
  regions: List<Code> = [],
  min_value: Money? = none,
  max_value: Money? = none,
  excluded_words: List<Phrase> = [],
} where is_range(min_value, max_value), "min_value is above max_value"

pub Interest is Json

fn is_range(low: Money?, high: Money?) -> Bool {
  if low is some(least) and high is some(most) { least <= most } else { true }
}

pub fn Interest.id(self) -> InterestId { InterestId { supplier: @supplier, name: @name } }

// `words` is `tender.words()`, which the caller works out once for all interests.
pub fn Interest.matches(self, tender: Tender, words: Words) -> Bool {
  tender.status is :open
    and @accepts_value(tender.value)
    and code.accepts(@categories, tender.categories)
    and code.accepts(@regions, tender.regions)
    and not @excluded_words.any(phrase => words.has(phrase))
}

// A tender that doesn't give its value may be in any range.
fn Interest.accepts_value(self, value: Money?) -> Bool {
  is_range(@min_value, value) and is_range(value, @max_value)
}
