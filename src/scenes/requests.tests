// Catch-up requests.
import server/scenarios {
  CommandResult, Peers, becomes_true, move_clock, run_command, start_command, wait,
}
import ../samples {
  bridge, codes, decline_line, interest_line, removal_line, supplier, request_line, tender_line,
}
import ../tender { Tender }
import ./fake_mail { FakeMail }
import ./helpers {
  Few, Person, Terms, Trade, addressees, builders, cancellation, delivered, expect_cancellations,
  run, tenders_closing, with_worker,
}

with scenarios, Peers = FakeMail {}

fn request_receipts(stdout: Str) -> List<Str> {
  stdout.lines().filter(line => line.starts_with("catch-up "))
}

test "a supplier catches up on an earlier run's tenders, and then hears of a cancellation" {
  with_worker(() => {
    expect run_command(run, input: tenders_closing([30, 20])).exit_code == 0
    ended = run_command("{run} --senders 1", input: builders("ann") + request_line("C-1", "ann"))
    expect ended.exit_code == 0
      and ended.stdout.lines()[0] == `catch-up "C-1": saved, with 2 to send`
    expect run_command(run, input: removal_line("ann", "works") + cancellation(2)).exit_code == 0
    expect delivered() == ["ann T-2 v1 whole", "ann T-1 v1 whole", "ann T-1 v2 cancellation"]
  })
}

test "a request that picked nothing doesn't pick afresh when the feed is sent again" {
  with_worker(() => {
    works = interest_line("ann", "works")
    feed = works
      + request_line("C-1", "ann")
      + works.replace(`["works"]`, `["services"]`)
      + tender_line(bridge())
    first = run_command(run, input: feed)
    expect first.exit_code == 0
      and first.stdout.lines()
        == [`catch-up "C-1": saved, with 0 to send`, `"T-1" version 1: saved, with 0 matching`]

    expect run_command(run, input: feed) == CommandResult {
      stdout: "catch-up \"C-1\": skipped, as it's already saved\n"
        + "\"T-1\" version 1: skipped, as it's already saved\n",
    }

    expect Peers.call_times.is_empty()
  })
}

test "letters that are waiting or under way aren't picked again, and outlast a kill" {
  with_worker(() => {
    Peers.statuses["ann"] = 503
    worker = start_command(run)
    worker.type_text(
      tenders_closing([10, 20, 30]) + builders("ann") + request_line("C-1", "ann", 2)
    )
    wait(each(0s, 1m))
    worker.type_text(request_line("C-2", "ann") + request_line("C-3"))
    wait(1s)
    worker.signal(:kill)
    expect worker.wait_for_exit(1s) is not none
    expect request_receipts(worker.stdout()) == [
      `catch-up "C-1": saved, with 2 to send`,
      `catch-up "C-2": saved, with 1 to send`,
      `catch-up "C-3": saved, with 0 to send`,
    ]

    Peers.statuses.clear()
    expect run_command(run).exit_code == 0
    expect delivered() == ["ann T-1 v1 whole", "ann T-2 v1 whole", "ann T-3 v1 whole"]
  })
}

test "after a restart, a request's id is rejected for other terms, but not for another spelling" {
  with_worker(() => {
    line = `{"type":"catch_up","id":"T-1","supplier":"ann@example.com",`
      + `"closes_after":"2027-03-02T12:00:00.123456789Z"}`
      + "\n"
    expect run_command(run, input: tender_line(bridge()) + line).exit_code == 0

    respelled = line.replace("ann", "Ann").replace("T12", "T14").replace("Z", "+02:00")
    expect run_command(run, input: builders("ann") + respelled + request_line("T-1", "ann"))
      == CommandResult {
        exit_code: 1,
        stdout: "catch-up \"T-1\": skipped, as it's already saved\n"
          + "catch-up \"T-1\": rejected, as that id is saved with other terms\n",
        stderr: "tenders: lines rejected: 1, notices refused: 0\n",
      }

    expect Peers.call_times.is_empty()
  })
}

test "an amendment before a picked letter starts is sent whole, or not at all if it doesn't match" {
  with_worker(() => {
    worker = start_command("{run} --rate 1 --per 10s")
    worker.type_text(tender_line(bridge()) + builders("ann bo cy") + interest_line("cy", "it"))
    worker.type_text(request_line("C-1"))
    expect becomes_true(1m, () => Peers.delivered.size == 1)
    worker.type_text(tender_line(Tender { ..bridge(), version: 2, categories: codes("it") }))
    worker.close_input()
    expect worker.wait_for_exit(1m) == 0
    expect delivered() == ["ann T-1 v1 whole", "cy T-1 v2 whole", "ann T-1 v2 amendment"]
  })
}

test "a request neither picks nor retries a letter that was refused" {
  with_worker(() => {
    Peers.statuses["ann"] = 403
    worker = start_command(run)
    worker.type_text(builders("ann") + tender_line(bridge()))
    wait(1s)
    worker.type_text(builders("bo") + request_line("C-1"))
    worker.close_input()
    expect worker.wait_for_exit(1m) == 1 and addressees() == ["ann", "bo"]
    expect request_receipts(worker.stdout()) == [`catch-up "C-1": saved, with 1 to send`]
  })
}

test "a request goes by the clock when it's taken in, even one that has been put back" {
  with_worker(() => {
    worker = start_command(run)
    worker.type_text(tenders_closing([2, 30]) + builders("ann"))
    for (id, shift) in [("C-1", 24h * 5), ("C-2", 24h * -5)] {
      move_clock(shift)
      worker.type_text(request_line(id))
      wait(1s)
    }

    worker.close_input()
    expect worker.wait_for_exit(1s) == 0
    expect delivered() == ["ann T-2 v1 whole", "ann T-1 v1 whole"]
  })
}

test "whatever fails, a request takes effect once when the feed is sent again" {
  with_worker(() => {
    feed = tenders_closing([30, 10, 20]) + builders("ann bo") + request_line("C-1", limit: 2)
    _ = simulate(() => run_command(run, input: feed))
    expect run_command(run, input: feed).exit_code == 0
    expect delivered().sorted()
      == ["ann T-2 v1 whole", "ann T-3 v1 whole", "bo T-2 v1 whole", "bo T-3 v1 whole"]
  })
}

test "whatever fails, a request is saved whole or not at all, and is saved if it got a receipt" {
  with_worker(() => {
    expect run_command(run, input: tenders_closing([30, 20]) + builders("ann bo")).exit_code == 0
    ended = simulate(() => run_command(run, input: request_line("C-1")))
    expect run_command(run).exit_code == 0
    expect Peers.delivered.size == 4 or (Peers.delivered.is_empty() and ended.stdout == "")
  })
}

test "whatever fails in a request, whoever it told also gets the cancellation" {
  with_worker(() => {
    _ = simulate(
      () => run_command(
        run,
        input: tender_line(bridge()) + builders("ann bo") + request_line("C-1"),
      )
    )
    told = Peers.delivered.map(mail => mail.to).join(" ")
    expect run_command(run, input: cancellation(2)).exit_code == 0
    expect_cancellations(told)
  })
}

// One run of the worker, which gets some interests, a decline, the next version of a tender, and a
// request. There are few ids, so that some requests are repeated or conflicting.
data Visit {
  saved: List<(Person, Trade)>,
  removed: (Person, Trade)?,
  declined: (Person, Few)?,
  edition: (Few, Terms)?,
  id: Few,
  asking: Asking,
}

data Asking { person: Person?, is_limited: Bool }
type Visits = List<Visit> where it.size <= 6

// The model of all that's saved. `known` has the terms that each was last told of each tender.
data Office {
  interests: Set<(Person, Trade)> = Set(),
  tenders: Map<Few, Terms> = Map(),
  requests: Map<Few, Asking> = Map(),
  known: Map<(Person, Few), Terms> = Map(),
  declined: Set<(Person, Few)> = Set(),
}

fn Office.suits(self, person: Person, terms: Terms) -> Bool {
  terms.status is :open and @interests.has((person, terms.trade))
}

// Returns who hears of the new version.
fn Office.publish(edit self, lot: Few, terms: Terms) -> List<(Person, Few)> {
  @tenders[lot] = terms
  Person.all.map(person => (person, lot)).filter(pair => {
    told = @known.get(pair) else return @suits(pair.0, terms) and not @declined.has(pair)
    is_canceled = told.status is :open and terms.status is :canceled
    if @declined.has(pair) {
      is_canceled or told.is_postponed != terms.is_postponed
    } else {
      told != terms
    }
  })
}

fn Office.picks(self, asking: Asking) -> List<(Person, Few)> {
  lots = @tenders.keys().sorted_by(lot => (@tenders[lot].is_postponed, lot))
  Person.all.filter(person => (asking.person else person) == person).flat_map(person => {
    missed = lots.filter(lot => {
      @suits(person, @tenders[lot])
        and not (@known.has((person, lot)) or @declined.has((person, lot)))
    })

    missed.first_items(if asking.is_limited { 1 } else { missed.size }).map(lot => (person, lot))
  })
}

test "across restarts, requests send just the letters that a plain model names" (visits: Visits) {
  with_worker(() => {
    var office = Office {}, input = ""

    // Every tender is published before anyone is interested.
    for lot in u8(0)..=4 {
      terms = Terms { trade: :works, status: :open, is_postponed: lot < 2 }
      _ = office.publish(lot, terms)
      input.add(terms.line("T-{lot}", 1))
    }

    for at, visit in visits {
      for (person, trade) in visit.saved {
        input.add(interest_line(person.name, trade.name))
        office.interests.add((person, trade))
      }

      if visit.removed is some((person, trade)) {
        input.add(removal_line(person.name, trade.name))
        office.interests.swap_remove((person, trade))
      }

      if visit.declined is some((person, lot)) {
        input.add(decline_line(person.name, "T-{lot}"))
        office.declined.add((person, lot))
      }

      var expected = List<(Person, Few)>()
      if visit.edition is some((lot, terms)) {
        input.add(terms.line("T-{lot}", at + 2))
        expected = office.publish(lot, terms)
        for pair in expected { office.known[pair] = terms }
      }

      asking = visit.asking
      input.add(
        request_line("C-{visit.id}", asking.person?.name, if asking.is_limited { 1 } else { none })
      )
      news = if office.requests.get(visit.id) is some(saved) {
        if saved == asking { "skipped" } else { "rejected" }
      } else {
        office.requests[visit.id] = asking
        picks = office.picks(asking)
        for pair in picks { office.known[pair] = office.tenders[pair.1] }
        expected.extend(picks)
        "saved, with {picks.size} to send"
      }

      earlier = Peers.delivered.size
      ended = run_command(run, input: replace(edit input, ""))
      expect (ended.exit_code == 1) == (news == "rejected") and ended.exit_code <= 1
      expect ended.stdout.contains("catch-up \"C-{visit.id}\": {news}")
      expect Peers.delivered[earlier..].map(mail => "{mail.to} {mail.tender}").sorted()
        == expected.map(((person, lot)) => "{person.name} T-{lot}").sorted()
    }
  })
}
