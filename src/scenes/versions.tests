// Who hears of each version of a tender, across runs.
import server/scenarios { CommandResult, Peers, becomes_true, run_command, start_command }
import ../samples { bridge, codes, day, interest_line, removal_line, tender_line }
import ../tender { Status, Tender }
import ./fake_mail { FakeMail }
import ./helpers { Person, Terms, Trade, builders, cancellation, delivered, run, with_worker }

with scenarios, Peers = FakeMail {}

fn roof(version: tender.Version, status: Status, deadline: Moment = day(30)) -> Text {
  tender_line(Tender { ..bridge(), version, title: "Roof", status, deadline })
}

test "a tender is followed from its first notice to its cancellation, across runs" {
  with_worker(() => {
    first = builders("ann") + interest_line("bo", "it") + tender_line(bridge())
    started = run_command(run, input: first)
    expect started.exit_code == 0
      and started.stdout.lines() == [
        `"T-1" version 1: saved, with 1 matching`,
        `"T-1" version 1: whole notice to "ann@example.com" sent`,
      ]

    moved = Tender { ..bridge(), version: 2, categories: codes("it"), deadline: day(40) }
    expect run_command(run, input: tender_line(moved)).exit_code == 0
    expect Peers.delivered[1].text.contains("no longer matches")

    last = removal_line("bo", "it") + tender_line(Tender { ..moved, version: 3, status: :canceled })
    expect run_command(run, input: last).exit_code == 0
    expect delivered() == [
      "ann T-1 v1 whole",
      "ann T-1 v2 deadline_change",
      "bo T-1 v2 whole",
      "ann T-1 v3 cancellation",
      "bo T-1 v3 cancellation",
    ]
  })
}

test "repeated, late and conflicting versions send nothing" {
  with_worker(() => {
    second = Tender { ..bridge(), version: 2 }
    _ = run_command(run, input: builders("ann") + tender_line(second))
    again = tender_line(second) + tender_line(bridge()) + cancellation(2)
    expect run_command(run, input: again) == CommandResult {
      exit_code: 1,
      stdout: "\"T-1\" version 2: skipped, as it's already saved\n"
        + "\"T-1\" version 1: skipped, as a later version is saved\n"
        + "\"T-1\" version 2: rejected, as that version is saved with other terms\n",
      stderr: "tenders: lines rejected: 1, notices refused: 0\n",
    }

    expect delivered() == ["ann T-1 v2 whole"]
  })
}

// Lines that are sent again take the interests back to how they were, until the rest have come.
test "when a resent feed stops short, going on from that run's last receipt restores the interests" {
  with_worker(() => {
    lines = [
      builders("ann"),
      tender_line(bridge()),
      removal_line("ann", "works") + builders("bo"),
      tender_line(Tender { ..bridge(), id: "T-2" }),
    ]

    expect run_command(run, input: lines.join("")).exit_code == 0
    cut_short = run_command(run, input: lines[..each(1, 2, 3, 4)].join(""))
    receipts = cut_short.stdout.lines().size
    rest = lines[2 * receipts..].join("") + tender_line(Tender { ..bridge(), id: "T-3" })
    expect run_command(run, input: rest).exit_code == 0
    expect delivered() == ["ann T-1 v1 whole", "bo T-2 v1 whole", "bo T-3 v1 whole"]
  })
}

test "a new deadline of a canceled tender says that it's still canceled" {
  with_worker(() => {
    for input in [
      builders("ann") + roof(1, :open),
      roof(2, :canceled),
      roof(3, :canceled, day(40)),
    ] {
      expect run_command(run, input: input).exit_code == 0
    }

    expect delivered()[2..] == ["ann T-1 v3 deadline_change"]
    expect Peers.delivered[2].subject == "Change to canceled tender T-1: Roof"
    expect Peers.delivered[2].text == """
      Tender T-1, version 3
      This has changed since version 2:

      Deadline: 2027-04-10T00:00:00Z

      The tender is still canceled.

      """
  })
}

// If the key differed from an earlier release's, an upgrade at that moment would send it twice.
test "a change to a canceled tender keeps its key if the worker is killed before the reply" {
  with_worker(() => {
    for input in [builders("ann") + roof(1, :open), roof(2, :canceled)] {
      expect run_command(run, input: input).exit_code == 0
    }

    Peers.delay_ms = 10_000
    worker = start_command(run)
    worker.type_text(roof(3, :canceled, day(40)))
    expect becomes_true(1s, () => Peers.delivered.size == 3)
    worker.signal(:kill)
    expect worker.wait_for_exit(1s) is not none

    expect run_command(run).exit_code == 0 and delivered()[2..] == ["ann T-1 v3 deadline_change"]
    expect Peers.tried[2..] == [Peers.delivered[2], Peers.delivered[2]]
    expect Peers.keys.keys()[2..]
      == ["c6ffc0666dca66e803f448abce560b19d6d2e7fde2e50a2cc4c506ce2267a404"]
  })
}

// One run of the worker, which saves or removes some interests and then gets the next version.
data Session { saved: List<(Person, Trade)>, removed: List<(Person, Trade)>, terms: Terms }

type Sessions = List<Session> where it.size <= 5

fn check_sessions(sessions: [Session]) {
  with_worker(() => {
    var interests = Set<(Person, Trade)>(), known = Map<Person, Terms>()
    for at, session in sessions {
      var input = ""
      for (person, trade) in session.saved {
        input.add(interest_line(person.name, trade.name))
        interests.add((person, trade))
      }

      for (person, trade) in session.removed {
        input.add(removal_line(person.name, trade.name))
        interests.swap_remove((person, trade))
      }

      terms = session.terms
      input.add(terms.line("T-1", at + 1))

      expected = Person.all.filter(person => if known.get(person) is some(told) {
        told != terms
      } else {
        terms.status is :open and interests.has((person, terms.trade))
      })

      for person in expected { known[person] = terms }

      earlier = Peers.delivered.size
      expect run_command(run, input: input).exit_code == 0
      expect Peers.delivered[earlier..].map(mail => "{mail.to} {mail.version}").sorted()
        == expected.map(person => "{person.name} {at + 1}")
    }
  })
}

test "across restarts, just those whom a plain model names hear of each version" (
  sessions: Sessions,
) {
  check_sessions(sessions)
}

test "an interest that was removed doesn't come back after a restart" {
  food = Terms { trade: :food, status: :open, is_postponed: false }
  check_sessions([
    Session { saved: [(:ann, :works), (:bo, :works)], removed: [(:ann, :works)], terms: food },
    Session { saved: [], removed: [], terms: Terms { ..food, trade: :works } },
  ])
}

test "an amendment that matches nobody still goes to those who were told" {
  works = Terms { trade: :works, status: :open, is_postponed: false }
  check_sessions([
    Session { saved: [(:ann, :works)], removed: [], terms: works },
    Session { saved: [], removed: [], terms: Terms { ..works, trade: :food, is_postponed: true } },
  ])
}
