// A request to catch up on the tenders that are still open, and what it comes to.
import json { Json }
import ./interest { Supplier }
import ./tender { Name, Version }

pub type Limit = Int where it >= 1

pub data Request {
  id: Name,
  supplier: Supplier? = none,  // None is every supplier.
  closes_after: Moment? = none,
  limit: Limit? = none,  // The most tenders for each supplier.
}

pub Request is Json

pub fn Request.is_for(self, supplier: Supplier) -> Bool {
  @supplier is none or @supplier == supplier
}

pub fn Request.takes_deadline(self, deadline: Moment) -> Bool {
  if @closes_after is some(time) { deadline > time } else { true }
}

// Begins a line about the request. The id is quoted as a tender's is, even if it's a plain word.
pub fn Request.label(self) -> LogLine { "catch-up {quoted_line(@id)}" }

// How a request that has just arrived compares with those that are saved.
pub type Novelty = new | repeated | conflicting

pub fn Request.compare(self, saved: Map<Text, Request>) -> Novelty {
  claim (result is :new) == not saved.has(@id)
  claim (result is :repeated) == (saved.get(@id) == self)

  known = saved.get(@id) else return :new
  if known == self { :repeated } else { :conflicting }
}

// A tender that a request has picked, and for whom.
pub data Pick { tender: Text, version: Version, suppliers: List<Supplier> }

pub spec fn is_picked(picks: [Pick], tender: Text, supplier: Supplier) -> Bool {
  any pick in picks { pick.tender == tender and pick.suppliers.has(supplier) }
}
