// Outages, and addresses whose letters are paused with 429 or 503.
import server/scenarios {
  PeerResponse, Peers, becomes_true, run_command, set_peer, start_command, wait,
}
import ../samples { bridge, codes, day, interest_line, tender_line }
import ../tender { Tender }
import ./fake_mail { FakeMail }
import ./helpers {
  Few, addressees, builders, cancellation, delivered, numbered, run, tenders_closing, with_worker,
}

with scenarios, Peers = FakeMail {}

// Each of `urgent` matches that many tenders, and each of `others` one with a later deadline.
fn crowd(urgent: Str, count: Size, others: Str) -> Text {
  later = Tender { ..bridge(), id: "later", categories: codes("it"), deadline: day(40) }
  builders(urgent)
    + others.words().map(name => interest_line(name, "it")).join("")
    + tenders_closing(List.filled(count, u8(30)))
    + tender_line(later)
}

test "nothing is sent while the service has asked for a pause" {
  with_worker(() => {
    Peers.busy_calls = 1
    expect run_command(run, input: builders("ann bo") + tender_line(bridge())).exit_code == 0
    expect Peers.delivered.size == 2 and Peers.call_times[1] - Peers.call_times[0] >= 1m
  })
}

test "an outage delays notices, and loses none" {
  with_worker(() => {
    set_peer("mail", each(PeerResponse.down, :stall, :drop, :status(500), :late(20s)))
    worker = start_command(run)
    worker.type_text(builders("ann bo") + tender_line(bridge()))
    wait(1m)
    worker.type_text(cancellation(2))
    worker.close_input()
    wait(1m)
    set_peer("mail", :ok)
    expect worker.wait_for_exit(5m) == 0
    expect delivered().sorted() == [
      "ann T-1 v1 whole",
      "ann T-1 v2 cancellation",
      "bo T-1 v1 whole",
      "bo T-1 v2 cancellation",
    ]
  })
}

test "after an outage, a near deadline doesn't wait behind far ones" {
  with_worker(() => {
    set_peer("mail", :status(503))
    worker = start_command(run)
    worker.type_text(builders("ann") + tender_line(Tender { ..bridge(), deadline: day(1) }))
    wait(10m)
    set_peer("mail", :ok)
    worker.type_text(builders("bo cy di") + tender_line(Tender { ..bridge(), id: "far" }))
    worker.close_input()
    expect worker.wait_for_exit(10m) == 0

    // One notice may go ahead, to find out that the service is back.
    expect delivered()[..2].has("ann T-1 v1 whole")
  })
}

type Outage = unreachable | unavailable | busy
type Minutes = u8 where 1 <= it <= 12

// When a tender is published, as a share of the outage, and the days that it then has to run.
data Publication { share: u8, days: u8 }

type Publications = List<Publication> where it.size <= 6

test "however the service was away, what's waiting then goes out by deadline" (
  outage: Outage,
  minutes: Minutes,
  publications: Publications,
) {
  with_worker(() => {
    match outage {
      :unreachable => set_peer("mail", :down)
      :unavailable => set_peer("mail", :status(503))
      :busy => Peers.busy_calls = 1000
    }

    worker = start_command(run)
    worker.type_text(builders("ann bo"))
    length = 1m * Int(minutes)
    var elapsed = 0s, deadlines = Map<Text, Moment>()
    for at, publication in publications.sorted_by(each => each.share) {
      moment = length * Int(publication.share) / 255
      wait(moment - elapsed)
      elapsed = moment
      tender = Tender { ..bridge(), id: "T-{at}", deadline: day(publication.days) + 24h }
      deadlines[tender.id] = tender.deadline
      worker.type_text(tender_line(tender))
    }

    worker.close_input()
    wait(length - elapsed + 1ms)
    set_peer("mail", :ok)
    Peers.busy_calls = 0
    expect worker.wait_for_exit(10m) == 0 and Peers.delivered.size == 2 * publications.size

    // One notice may go ahead, to find out that the service is back.
    order = Peers.delivered.map(mail => deadlines[mail.tender])
    expect order.is_empty() or order[1..].is_sorted()
  })
}

test "a letter that alone gets the service to ask for pauses does so less and less often" {
  with_worker(() => {
    Peers.statuses["ann"] = each(429, 503)
    worker = start_command("{run} --rate 1")
    others = List.filled_by(100, number => "s{number}").join(" ")
    worker.type_text(builders("ann {others}") + tender_line(bridge()))
    expect becomes_true(3m, () => Peers.delivered.size == 100)
  })
}

test "addresses that are always paused don't hold up a hundred others" {
  urgent = each("ann cy", "ann")
  with_worker(() => {
    status = each(503, 429)
    for name in urgent.words() { Peers.statuses[name] = status }
    worker = start_command(run)
    worker.type_text(crowd(urgent, 20, numbered("s", 100)))
    worker.close_input()
    expect becomes_true(1m, () => Peers.delivered.size == 100)

    times = Peers.call_times
    for at in 1..times.size {
      if Peers.statuses.has(Peers.tried[at - 1].to) { expect times[at] - times[at - 1] >= 5s }
    }

    Peers.statuses.clear()
    expect worker.wait_for_exit(1m) == 0
    expect Peers.delivered.size == 100 + 20 * urgent.words().count()
  })
}

test "an address that's paused between others' deliveries goes behind them for five minutes" {
  with_worker(() => {
    Peers.statuses["ann"] = 503
    worker = start_command("{run} --rate 1 --per 10s")
    worker.type_text(crowd("ann", 3, numbered("s", 40)))
    expect becomes_true(1m, () => Peers.tried.size == 4)
    expect addressees() == ["ann", "ann", "s0", "ann"]

    Peers.statuses.clear()
    wait(290s)
    expect not addressees()[4..].has("ann")
    wait(40s)
    expect addressees().last_items(3) == ["ann", "ann", "ann"]
  })
}

test "an address that's behind is back in its place once one of its letters is delivered" {
  with_worker(() => {
    Peers.statuses["ann"] = 503
    worker = start_command("{run} --rate 1 --per 10s")
    worker.type_text(crowd("ann", 3, "bo"))
    expect becomes_true(1m, () => addressees() == ["ann", "ann", "bo", "ann"])
    Peers.statuses.clear()
    expect becomes_true(1m, () => Peers.delivered.size == 2)

    worker.type_text(tender_line(Tender {
      ..bridge(),
      id: "far",
      categories: codes("it"),
      deadline: day(50),
    }))

    worker.close_input()
    expect worker.wait_for_exit(1m) == 0 and addressees()[4..] == ["ann", "ann", "ann", "bo"]
  })
}

test "someone who was paused in an outage isn't kept waiting for ever by an address that still is" {
  with_worker(() => {
    set_peer("mail", :status(503))
    Peers.statuses["ann"] = 503
    worker = start_command(run)
    worker.type_text(crowd("ann", 20, "bo"))
    wait(each(1m, 1h))
    set_peer("mail", :ok)
    expect becomes_true(30m, () => delivered() == ["bo later v1 whole"])
  })
}

// An address that's always paused, how many letters it's owed, and the days until their deadline.
data Jam { is_busy: Bool, letters: Letters, days: Few }

type Letters = u8 where 1 <= it <= 15
type Jams = List<Jam> where it.size <= 3

test "however many letters it's owed, an address costs the others no more than three pauses" (
  jams: Jams,
  others: Letters,
  have_others_failed: Bool,
) {
  with_worker(() => {
    names = numbered("s", Int(others))
    worker = start_command(run)
    var input = builders(names) + tender_line(Tender { ..bridge(), deadline: day(12) })
    if have_others_failed {
      for name in names.words() { Peers.statuses[name] = 500 }
      worker.type_text(replace(edit input, ""))
      wait(4s)
      Peers.statuses.clear()
    }

    for at, jam in jams {
      name = "jam{at}"
      Peers.statuses[name] = if jam.is_busy { 429 } else { 503 }
      input.add(interest_line(name, name))
      for number in 0..jam.letters {
        tender = Tender { ..bridge(), categories: codes(name), deadline: day(jam.days + 10) }
        input.add(tender_line(Tender { ..tender, id: "{name}-{number}" }))
      }
    }

    worker.type_text(input)
    expect becomes_true(5m, () => Peers.delivered.size == others)
    last = addressees().find_last_where(name => not Peers.statuses.has(name)) else 0
    expect addressees()[..last].count(name => Peers.statuses.has(name)) <= 3 * jams.size
  })
}
