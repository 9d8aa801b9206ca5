// What the scenes in this folder share. Each runs the whole worker on a simulated machine, against
// a fake mail service.
import server/scenarios { Peers, peer_address, run_command }
import ../main
import ../samples { bridge, codes, day, interest_line, tender_line }
import ../tender { Status, Tender }
import ./fake_mail { FakeMail, deliveries, was_refused_by_500s }

with scenarios, Peers = FakeMail {}

pub const run = "run --data data"

pub fn with_worker(story: fn()) {
  settings: [Str] = ["MAIL_URL={peer_address("mail")}", "MAIL_TOKEN=secret"]
  scenarios.run(main.main, autostart: false, settings: settings, () => {
    story()
    for (to, tender) in Peers.refused_by_500s { expect was_refused_by_500s(to, tender) }
  })
}

pub fn delivered() -> List<Text> { deliveries(Peers.delivered) }

pub fn addressees() -> List<Text> { Peers.tried.map(mail => mail.to) }

// Returns the whole seconds from the first try of a full letter of that version to each try.
pub fn seconds_of_tries(version: Int) -> List<Int> {
  var times = List<Moment>()
  for at, mail in Peers.tried {
    if mail.version == version and not mail.is_short() { times.push(Peers.call_times[at]) }
  }

  times.map(time => (time - times[0]).seconds())
}

// Checks that each of them was told of the tender, and last of its cancellation.
pub fn expect_cancellations(names: Str) {
  for name in names.words() {
    expect Peers.delivered.last_where(mail => mail.to == name)?.kind == "cancellation"
  }
}

// Ann is delivered version 1, by a service that refuses long letters.
pub fn tell_ann() {
  Peers.limits_size = true
  expect run_command(run, input: builders("ann") + tender_line(bridge())).exit_code == 0
}

// Returns that many names, as in "s0 s1 s2".
pub fn numbered(prefix: Str, count: Size) -> Text {
  List.filled_by(count, number => "{prefix}{number}").join(" ")
}

// Gives each of them an interest in works, which `bridge` matches.
pub fn builders(names: Str) -> Text {
  names.words().map(name => interest_line(name, "works")).join("")
}

pub fn cancellation(version: tender.Version) -> Text {
  tender_line(Tender { ..bridge(), version, status: :canceled })
}

// It's too long for a service that `limits_size`.
pub fn long_text() -> Text { "word ".repeat(4000) }

pub fn long_cancellation() -> Text {
  tender_line(Tender { ..bridge(), version: 2, status: :canceled, description: long_text() })
}

// Tenders T-1, T-2 and so on, which close on these days.
pub fn tenders_closing(days: [u8]) -> Text {
  var lines = ""
  for at, number in days {
    lines.add(tender_line(Tender { ..bridge(), id: "T-{at + 1}", deadline: day(number) }))
  }

  lines
}

// Small types for tests to draw, so that their values often repeat.
pub type Few = u8 where it <= 4

pub type Person = ann | bo
pub type Trade = works | food
pub data Terms { trade: Trade, status: Status, is_postponed: Bool }

pub fn Terms.line(self, id: Str, version: tender.Version) -> Text {
  tender_line(Tender {
    ..bridge(),
    id,
    version,
    status: @status,
    categories: codes(@trade.name),
    deadline: day(if @is_postponed { 40 } else { 30 }),
  })
}

pub type Bulk = title | description
pub data Edition { status: Status, is_postponed: Bool, has_value: Bool, long_field: Bulk? }

pub fn Edition.tender(self, version: tender.Version) -> Tender {
  Tender {
    ..bridge(),
    version,
    status: @status,
    deadline: day(if @is_postponed { 40 } else { 30 }),
    value: if @has_value { 7 } else { none },
    title: if @long_field == :title { long_text() } else { "Paint" },
    description: if @long_field == :description { long_text() } else { "" },
  }
}
