// Values that several modules' tests use.
import ./code { Code }
import ./interest { Supplier }
import ./tender { Money, Tender }

pub fn codes(text: Str) -> List<Code> {
  text.words().map(word => Code.read(word) else panic("that's a code"))
}

pub fn supplier(name: Str) -> Supplier {
  Supplier.read("{name}@example.com") else panic("that's an address")
}

// That many days after 2027-03-01, when a test's clock starts.
pub fn day(number: u8) -> Moment { Moment.from_seconds(1_803_859_200) + 24h * Int(number) }

pub fn bridge() -> Tender {
  Tender {
    id: "T-1",
    version: 1,
    title: "Repaint the bridge",
    description: "The old paint has lead in it.",
    categories: codes("works/roads/bridges"),
    regions: codes("uk/wales"),
    value: 50_000,
    deadline: day(30),
  }
}

pub fn money(amount: u8) -> Money { Money.units(Int(amount) * 100) }
