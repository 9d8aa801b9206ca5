// A request to catch up on the tenders that are still open, and what it comes to.
import json { Json }
import ./interest { Supplier }
import ./tender { Name, Version }

pub type Limit = Int where it >= 1

pub data Request {
  id: Name,
  supplier: Supplier? = none,  // None is every supplier.
  closes_after: Moment? = none,
  limit: Limit? = none,  // The most tenders for each supplier.
}

pub Request is Json

// A tender that a request has picked, and for whom.
pub data Pick { tender: Text, version: Version, suppliers: List<Supplier> }
