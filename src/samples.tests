// Values that several modules' tests use.
import json
import ./code { Code }
import ./decline { Decline }
import ./feed { Line }
import ./interest { Interest, InterestId, Supplier }
import ./request { Request }
import ./tender { Money, Tender }

pub fn codes(text: Str) -> List<Code> {
  text.words().map(word => Code.read(word) else panic("that's a code"))
}

pub fn supplier(name: Str) -> Supplier {
  Supplier.read("{name}@example.com") else panic("that's an address")
}

// That many days after 2027-03-01, when a test's clock starts.
pub fn day(number: u8) -> Moment { Moment.from_seconds(1_803_859_200) + 24h * Int(number) }

pub fn bridge() -> Tender {
  Tender {
    id: "T-1",
    version: 1,
    title: "Repaint the bridge",
    description: "The old paint has lead in it.",
    categories: codes("works/roads/bridges"),
    regions: codes("uk/wales"),
    value: 50_000,
    deadline: day(30),
  }
}

pub fn money(amount: u8) -> Money { Money.units(Int(amount) * 100) }

// The feed's line for an interest in one category, which is also the interest's name.
pub fn interest_line(name: Str, category: Str) -> Text {
  interest = Interest { supplier: supplier(name), name: category, categories: codes(category) }
  json.encode(Line.interest(interest)) + "\n"
}

pub fn removal_line(name: Str, category: Str) -> Text {
  json.encode(Line.remove_interest(InterestId { supplier: supplier(name), name: category })) + "\n"
}

pub fn tender_line(tender: Tender) -> Text { json.encode(Line.tender(tender)) + "\n" }

pub fn request_line(request: Request) -> Text { json.encode(Line.catch_up(request)) + "\n" }

pub fn decline_line(name: Str, id: Str) -> Text {
  json.encode(Line.decline(Decline { supplier: supplier(name), tender: id })) + "\n"
}
