// Values that several modules' tests use.
import json
import time
import ./code { Code }
import ./decline { Decline }
import ./feed { Line }
import ./interest { Interest, InterestId, Supplier }
import ./request { Limit, Request }
import ./tender { Money, Tender }
import ./words { Phrase }

pub fn codes(text: Str) -> List<Code> {
  text.words().map(word => Code.read(word) else panic("that's a code"))
}

pub fn supplier(name: Str) -> Supplier {
  Supplier.read("{name}@example.com") else panic("that's an address")
}

// That many days after 2027-03-01, when a test's clock starts.
pub fn day(number: u8) -> Moment { Moment.from_seconds(1_803_859_200) + 24h * Int(number) }

// Noon in UTC, on a date such as 2091-05-01.
pub fn noon(date: Str) -> Moment { time.parse("{date}T12:00:00Z") else panic("that's a date") }

pub fn phrase(text: Str) -> Phrase { Phrase.read(text) else panic("that's a phrase") }

pub fn bridge() -> Tender {
  Tender {
    id: "T-1",
    version: 1,
    title: "Repaint the bridge",
    description: "The old paint has lead in it.",
    categories: codes("works/roads/bridges"),
    regions: codes("uk/wales"),
    value: 50_000,
    deadline: day(30),
  }
}

pub fn money(amount: u8) -> Money { Money.units(Int(amount) * 100) }

// An interest that accepts any tender.
pub fn anything(name: Str) -> Interest { Interest { supplier: supplier(name), name: "main" } }

// Tests build every line of a feed from a value, by this and the functions below. They only write
// one out where its spelling is the point.
pub fn feed_line(line: Line) -> Text { json.encode(line) + "\n" }

// The line for an interest in one category, which is also the interest's name.
pub fn interest_line(name: Str, category: Str) -> Text {
  feed_line(:interest(Interest { ..anything(name), name: category, categories: codes(category) }))
}

pub fn removal_line(name: Str, category: Str) -> Text {
  feed_line(:remove_interest(InterestId { supplier: supplier(name), name: category }))
}

pub fn tender_line(tender: Tender) -> Text { feed_line(:tender(tender)) }

pub fn request_line(
  id: Str,
  name: Str? = none,
  limit: Limit? = none,
  closes_after: Moment? = none,
) -> Text {
  feed_line(:catch_up(Request {
    id,
    supplier: name.map(who => supplier(who)),
    limit,
    closes_after,
  }))
}

pub fn decline_line(name: Str, id: Str) -> Text {
  feed_line(:decline(Decline { supplier: supplier(name), tender: id }))
}
