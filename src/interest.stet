// A supplier's saved interest, and the rule for whether it matches a tender.
import json { Json }
import smtp
import ./code { Code }
import ./tender { Money, Name, Tender }
import ./words { Phrase, Words }

// A supplier is known by their mail address, in lower case.
pub type Supplier { pub readonly address: Text }

pub Supplier is Ordered

pub Supplier is Shown, FromText {
  misfit = "must be a mail address"

  fn text(self) -> Text { copy @address }

  // It checks the form that's saved, or the journal could hold an address that can't be read back.
  fn read(text: Str) -> Supplier? {
    address = text.lower_ascii()
    if is_mail_address(address) { Supplier { address } } else { none }
  }
}

// The parser only takes an IPv6 address whose tag has its usual capitals.
fn is_mail_address(lower_case: Str) -> Bool {
  smtp.Address.parse(lower_case.replace("@[ipv6:", "@[IPv6:")) is not none
}

pub proof fn supplier_reads_back(text: Str) {
  claim if Supplier.read(text) is some(supplier) { Supplier.read(supplier.text()) == supplier }
}

// Each supplier chooses the names of their own interests.
pub data InterestId { supplier: Supplier, name: Name }

pub data Interest {
  supplier: Supplier,
  name: Name,
  categories: List<Code> = [],
  regions: List<Code> = [],
  min_value: Money? = none,
  max_value: Money? = none,
  excluded_words: List<Phrase> = [],
} where is_range(min_value, max_value), "min_value is above max_value"

pub Interest is Json

fn is_range(low: Money?, high: Money?) -> Bool {
  if low is some(least) and high is some(most) { least <= most } else { true }
}

pub fn Interest.id(self) -> InterestId {
  // One supplier's interest can never replace another's.
  claim result.supplier == @supplier and result.name == @name

  InterestId { supplier: @supplier, name: @name }
}

// `words` is `tender.words()`, which the caller works out once for all interests.
pub fn Interest.matches(self, tender: Tender, words: Words) -> Bool {
  spec is_too_low = tender.value is some(value) and @min_value is some(least) and value < least
  spec is_too_high = tender.value is some(value) and @max_value is some(most) and value > most
  claim result
    == (tender.status != :canceled
      and not (is_too_low or is_too_high)
      and code.accepts(@categories, tender.categories)
      and code.overlap(@regions, tender.regions)
      and every phrase in @excluded_words { not words.has(phrase) })

  tender.status is :open
    and @accepts_value(tender.value)
    and code.accepts(@categories, tender.categories)
    and code.overlap(@regions, tender.regions)
    and not @excluded_words.any(phrase => words.has(phrase))
}

// A tender that doesn't give its value may be in any range.
fn Interest.accepts_value(self, value: Money?) -> Bool {
  is_range(@min_value, value) and is_range(value, @max_value)
}
