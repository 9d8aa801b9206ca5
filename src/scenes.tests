// These tests run the whole worker on a simulated machine, against a fake mail service.
import server/scenarios {
  CommandResult, PeerResponse, Peers, becomes_true, move_clock, peer_address, run_command,
  set_disk_fault, set_peer, start_command, wait,
}
import ./fake_mail { FakeMail, deliveries, was_refused_by_500s }
import ./main
import ./request { Request }
import ./samples {
  bridge, codes, day, decline_line, interest_line, removal_line, request_line, supplier,
  tender_line,
}
import ./tender { Status, Tender }

with scenarios, Peers = FakeMail {}

const run = "run --data data"

fn with_worker(story: fn()) {
  settings: [Str] = ["MAIL_URL={peer_address("mail")}", "MAIL_TOKEN=secret"]
  scenarios.run(main.main, autostart: false, settings: settings, () => {
    story()
    for (to, tender) in Peers.refused_by_500s { expect was_refused_by_500s(to, tender) }
  })
}

fn builders(names: Str) -> Text {
  names.words().map(name => interest_line(name, "works")).join("")
}

fn delivered() -> List<Text> { deliveries(Peers.delivered) }

fn addressees() -> List<Text> { Peers.tried.map(mail => mail.to) }

fn cancellation(version: tender.Version) -> Text {
  tender_line(Tender { ..bridge(), version, status: :canceled })
}

test "a tender is followed from its first notice to its cancellation, across runs" {
  with_worker(() => {
    first = builders("ann") + interest_line("bo", "it") + tender_line(bridge())
    started = run_command(run, input: first)
    expect started.exit_code == 0
      and started.stdout.lines() == [
        `"T-1" version 1: saved, with 1 matching`,
        `"T-1" version 1: whole notice to "ann@example.com" sent`,
      ]

    moved = Tender { ..bridge(), version: 2, categories: codes("it"), deadline: day(40) }
    expect run_command(run, input: tender_line(moved)).exit_code == 0
    expect Peers.delivered[1].text.contains("no longer matches")

    last = removal_line("bo", "it") + tender_line(Tender { ..moved, version: 3, status: :canceled })
    expect run_command(run, input: last).exit_code == 0
    expect delivered() == [
      "ann T-1 v1 whole",
      "ann T-1 v2 deadline_change",
      "bo T-1 v2 whole",
      "ann T-1 v3 cancellation",
      "bo T-1 v3 cancellation",
    ]
  })
}

type Person = ann | bo
type Trade = works | food
data Terms { trade: Trade, status: Status, is_postponed: Bool }

fn Terms.line(self, id: Str, version: tender.Version) -> Text {
  tender_line(Tender {
    ..bridge(),
    id,
    version,
    status: @status,
    categories: codes(@trade.name),
    deadline: day(if @is_postponed { 40 } else { 30 }),
  })
}

// One run of the worker, which saves or removes some interests and then gets the next version.
data Session { saved: List<(Person, Trade)>, removed: List<(Person, Trade)>, terms: Terms }

type Sessions = List<Session> where it.size <= 5

fn check_sessions(sessions: [Session]) {
  with_worker(() => {
    var interests = Set<(Person, Trade)>(), known = Map<Person, Terms>()
    for at, session in sessions {
      var input = ""
      for (person, trade) in session.saved {
        input.add(interest_line(person.name, trade.name))
        interests.add((person, trade))
      }

      for (person, trade) in session.removed {
        input.add(removal_line(person.name, trade.name))
        interests.swap_remove((person, trade))
      }

      terms = session.terms
      input.add(terms.line("T-1", at + 1))

      expected = Person.all.filter(person => if known.get(person) is some(told) {
        told != terms
      } else {
        terms.status is :open and interests.has((person, terms.trade))
      })

      for person in expected { known[person] = terms }

      earlier = Peers.delivered.size
      expect run_command(run, input: input).exit_code == 0
      expect Peers.delivered[earlier..].map(mail => "{mail.to} {mail.version}").sorted()
        == expected.map(person => "{person.name} {at + 1}")
    }
  })
}

test "across restarts, just those whom a plain model names hear of each version" (
  sessions: Sessions,
) {
  check_sessions(sessions)
}

test "an interest that was removed doesn't come back after a restart" {
  food = Terms { trade: :food, status: :open, is_postponed: false }
  check_sessions([
    Session { saved: [(:ann, :works), (:bo, :works)], removed: [(:ann, :works)], terms: food },
    Session { saved: [], removed: [], terms: Terms { ..food, trade: :works } },
  ])
}

test "an amendment that matches nobody still goes to those who were told" {
  works = Terms { trade: :works, status: :open, is_postponed: false }
  check_sessions([
    Session { saved: [(:ann, :works)], removed: [], terms: works },
    Session { saved: [], removed: [], terms: Terms { ..works, trade: :food, is_postponed: true } },
  ])
}

// Lines that are sent again take the interests back to how they were, until the rest have come.
test "when a resent feed stops short, going on from that run's last receipt restores the interests" {
  with_worker(() => {
    lines = [
      builders("ann"),
      tender_line(bridge()),
      removal_line("ann", "works") + builders("bo"),
      tender_line(Tender { ..bridge(), id: "T-2" }),
    ]

    expect run_command(run, input: lines.join("")).exit_code == 0
    cut_short = run_command(run, input: lines[..each(1, 2, 3, 4)].join(""))
    receipts = cut_short.stdout.lines().size
    rest = lines[2 * receipts..].join("") + tender_line(Tender { ..bridge(), id: "T-3" })
    expect run_command(run, input: rest).exit_code == 0
    expect delivered() == ["ann T-1 v1 whole", "bo T-2 v1 whole", "bo T-3 v1 whole"]
  })
}

test "repeated, late and conflicting versions send nothing" {
  with_worker(() => {
    second = Tender { ..bridge(), version: 2 }
    _ = run_command(run, input: builders("ann") + tender_line(second))
    again = tender_line(second) + tender_line(bridge()) + cancellation(2)
    expect run_command(run, input: again) == CommandResult {
      exit_code: 1,
      stdout: "\"T-1\" version 2: skipped, as it's already saved\n"
        + "\"T-1\" version 1: skipped, as a later version is saved\n"
        + "\"T-1\" version 2: rejected, as that version is saved with other terms\n",
      stderr: "tenders: lines rejected: 1, notices refused: 0\n",
    }

    expect delivered() == ["ann T-1 v2 whole"]
  })
}

test "calls are paced, and a near deadline overtakes notices that are waiting" {
  with_worker(() => {
    worker = start_command("{run} --rate 1 --per 10s")
    worker.type_text(builders("ann bo cy") + tender_line(bridge()))
    wait(20s)
    worker.type_text(tender_line(Tender { ..bridge(), id: "T-2", deadline: day(2) }))
    worker.close_input()
    expect worker.wait_for_exit(50s) == 0

    order = Peers.delivered.map(mail => "{mail.tender}:{mail.to}").join(" ")
    expect order == "T-1:ann T-2:bo T-2:cy T-2:ann T-1:bo T-1:cy"
    times = Peers.call_times
    for at in 1..times.size { expect times[at] - times[at - 1] >= 10s }
  })
}

test "retries and restarts count against the rate" {
  with_worker(() => {
    Peers.statuses["ann"] = 500
    for _ in 0..3 {
      worker = start_command("{run} --rate 2 --per 10s")
      worker.type_text(builders("ann bo cy") + tender_line(bridge()))
      calls = Peers.call_times.size
      expect becomes_true(1m, () => Peers.call_times.size >= calls + 3)
      worker.signal(:kill)
      expect worker.wait_for_exit(1s) is not none
    }

    times = Peers.call_times
    for at in 2..times.size { expect times[at] - times[at - 2] > 10s }
    expect delivered().sorted() == ["bo T-1 v1 whole", "cy T-1 v1 whole"]
  })
}

test "a clock that was wrong for a while doesn't hold back a near deadline" {
  with_worker(() => {
    worker = start_command("{run} --rate 1 --per 10s")
    wait(1s)
    move_clock(24h * 5)
    worker.type_text(builders("ann") + tender_line(bridge()))
    worker.type_text(tender_line(Tender { ..bridge(), id: "T-2", deadline: day(2) }))
    wait(1s)
    move_clock(24h * -5)
    worker.close_input()
    expect worker.wait_for_exit(30s) == 0
    expect delivered() == ["ann T-2 v1 whole", "ann T-1 v1 whole"]
  })
}

test "slow calls overlap, up to the number of senders" {
  with_worker(() => {
    Peers.delay_ms = 10_000
    worker = start_command("{run} --senders 3")
    worker.type_text(builders("a b c d e") + tender_line(bridge()))
    wait(5s)
    expect Peers.delivered.size == 3

    // The feed is still read meanwhile, so the other two are spared a tender that's canceled.
    worker.type_text(cancellation(2))
    worker.close_input()
    expect worker.wait_for_exit(20s) == 0
    expect Peers.delivered.map(mail => mail.to).sorted() == ["a", "a", "b", "b", "c", "c"]
  })
}

test "who hears first goes on rotating after a restart" {
  with_worker(() => {
    for id in ["A", "B", "C"] {
      input = builders("ann bo cy") + tender_line(Tender { ..bridge(), id })
      expect run_command(run, input: input).exit_code == 0
    }

    expect Peers.delivered.map(mail => mail.to).join(" ") == "ann bo cy bo cy ann cy ann bo"
  })
}

test "after SIGTERM, calls under way end, and the next run sends the rest" {
  with_worker(() => {
    Peers.delay_ms = 3000
    worker = start_command("{run} --senders 2")
    worker.type_text(builders("a b c d e") + tender_line(bridge()))
    wait(1s)
    worker.signal(:term)
    expect worker.wait_for_exit(5s) == 143 and Peers.delivered.size == 2

    expect run_command(run).exit_code == 0
    expect Peers.delivered.size == 5 and Peers.call_times.size == 5
  })
}

test "a second worker is kept out of the folder" {
  with_worker(() => {
    first = start_command(run)
    wait(1s)
    expect run_command(run, input: builders("ann") + tender_line(bridge())).exit_code == 3
    first.signal(:int)
    expect first.wait_for_exit(1s) == 130 and Peers.call_times.is_empty()
  })
}

test "nothing is sent while the service has asked for a pause" {
  with_worker(() => {
    Peers.busy_calls = 1
    expect run_command(run, input: builders("ann bo") + tender_line(bridge())).exit_code == 0
    expect Peers.delivered.size == 2 and Peers.call_times[1] - Peers.call_times[0] >= 1m
  })
}

test "an outage delays notices, and loses none" {
  with_worker(() => {
    set_peer("mail", each(PeerResponse.down, :stall, :drop, :status(500), :late(20s)))
    worker = start_command(run)
    worker.type_text(builders("ann bo") + tender_line(bridge()))
    wait(1m)
    worker.type_text(cancellation(2))
    worker.close_input()
    wait(1m)
    set_peer("mail", :ok)
    expect worker.wait_for_exit(5m) == 0
    expect delivered().sorted() == [
      "ann T-1 v1 whole",
      "ann T-1 v2 cancellation",
      "bo T-1 v1 whole",
      "bo T-1 v2 cancellation",
    ]
  })
}

test "after an outage, a near deadline doesn't wait behind far ones" {
  with_worker(() => {
    set_peer("mail", :status(503))
    worker = start_command(run)
    worker.type_text(builders("ann") + tender_line(Tender { ..bridge(), deadline: day(1) }))
    wait(10m)
    set_peer("mail", :ok)
    worker.type_text(builders("bo cy di") + tender_line(Tender { ..bridge(), id: "far" }))
    worker.close_input()
    expect worker.wait_for_exit(10m) == 0

    // One notice may go ahead, to find out that the service is back.
    expect delivered()[..2].has("ann T-1 v1 whole")
  })
}

type Outage = unreachable | unavailable | busy
type Minutes = u8 where 1 <= it <= 12

// When a tender is published, as a share of the outage, and the days that it then has to run.
data Publication { share: u8, days: u8 }

type Publications = List<Publication> where it.size <= 6

test "however the service was away, what's waiting then goes out by deadline" (
  outage: Outage,
  minutes: Minutes,
  publications: Publications,
) {
  with_worker(() => {
    match outage {
      :unreachable => set_peer("mail", :down)
      :unavailable => set_peer("mail", :status(503))
      :busy => Peers.busy_calls = 1000
    }

    worker = start_command(run)
    worker.type_text(builders("ann bo"))
    length = 1m * Int(minutes)
    var elapsed = 0s, deadlines = Map<Text, Moment>()
    for at, publication in publications.sorted_by(each => each.share) {
      moment = length * Int(publication.share) / 255
      wait(moment - elapsed)
      elapsed = moment
      tender = Tender { ..bridge(), id: "T-{at}", deadline: day(publication.days) + 24h }
      deadlines[tender.id] = tender.deadline
      worker.type_text(tender_line(tender))
    }

    worker.close_input()
    wait(length - elapsed + 1ms)
    set_peer("mail", :ok)
    Peers.busy_calls = 0
    expect worker.wait_for_exit(10m) == 0 and Peers.delivered.size == 2 * publications.size

    // One notice may go ahead, to find out that the service is back.
    order = Peers.delivered.map(mail => deadlines[mail.tender])
    expect order.is_empty() or order[1..].is_sorted()
  })
}

test "a letter that alone gets the service to ask for pauses does so less and less often" {
  with_worker(() => {
    Peers.statuses["ann"] = each(429, 503)
    worker = start_command("{run} --rate 1")
    others = List.filled_by(100, number => "s{number}").join(" ")
    worker.type_text(builders("ann {others}") + tender_line(bridge()))
    expect becomes_true(3m, () => Peers.delivered.size == 100)
  })
}

test "a letter that keeps failing doesn't hold up the others" {
  with_worker(() => {
    Peers.statuses["ann"] = 500
    worker = start_command("{run} --senders 1")
    worker.type_text(builders("ann bo cy") + tender_line(bridge()))
    worker.close_input()
    expect worker.wait_for_exit(5s) is none and Peers.delivered.size == 2
    Peers.statuses.clear()
    expect worker.wait_for_exit(10s) == 0 and Peers.delivered.size == 3
  })
}

test "nor do failing letters when calls are further apart than the longest retry delay" {
  with_worker(() => {
    for name in each("ann", "ann bo").words() { Peers.statuses[name] = 500 }
    worker = start_command("{run} --rate 100 --per 24h")
    worker.type_text(builders("ann bo cy di") + tender_line(bridge()))
    worker.close_input()
    expect worker.wait_for_exit(3h) is none and Peers.delivered.size == 4 - Peers.statuses.size
    Peers.statuses.clear()
    expect worker.wait_for_exit(1h) == 0 and Peers.delivered.size == 4
  })
}

fn numbered(prefix: Str, count: Size) -> Text {
  List.filled_by(count, number => "{prefix}{number}").join(" ")
}

test "nine urgent letters that always fail leave a third of the calls to sixty others" {
  with_worker(() => {
    for name in numbered("bad", 9).words() { Peers.statuses[name] = 500 }
    worker = start_command("{run} --rate 1 --senders 1")
    worker.type_text(builders(numbered("bad", 9)) + tender_line(bridge()))
    for name in numbered("good", 60).words() { worker.type_text(interest_line(name, "it")) }
    later = Tender { ..bridge(), id: "T-2", categories: codes("it"), deadline: day(40) }
    worker.type_text(tender_line(later))
    expect becomes_true(2m, () => Peers.call_times.size == 60)
    expect Peers.delivered.size >= 20
  })
}

table Speed | options: Str {
  brisk     | "--rate 10"
  slow      | "--rate 1"
  sparse    | "--rate 100 --per 24h"
}

type Few = u8 where it <= 4

// One supplier's letter: how many of its calls fail, and the days until its deadline.
data Trouble { failures: Few, days: Few }

type Troubles = List<Trouble> where it.size <= 8

test "whichever letters fail, a retry that fails is followed by a first try, and all get through" (
  speed: Speed,
  troubles: Troubles,
) {
  with_worker(() => {
    var input = ""
    for at, trouble in troubles {
      Peers.failures["{at}"] = Int(trouble.failures)
      deadline = day(trouble.days + 10)
      input.add(interest_line("{at}", "{at}"))
      input.add(tender_line(Tender { ..bridge(), id: "{at}", categories: codes("{at}"), deadline }))
    }

    worker = start_command("{run} {speed.options} --senders 1")
    worker.type_text(input)
    worker.close_input()
    expect worker.wait_for_exit(24h) == 0 and Peers.delivered.size == troubles.size

    calls = addressees()
    for at, name in calls {
      is_failed_retry = calls[..at].has(name) and calls[at + 1..].has(name)
      if is_failed_retry and Set.of(calls[..at]).size < troubles.size {
        expect not calls[..at].has(calls[at + 1])
      }
    }
  })
}

test "a letter that failed once isn't kept behind one that always fails until all the rest have gone" {
  with_worker(() => {
    Peers.statuses["a"] = 500
    Peers.failures["b"] = 1
    worker = start_command("{run} --rate 100 --per 24h")
    worker.type_text(builders("a b {numbered("s", 30)}") + tender_line(bridge()))
    expect becomes_true(3h, () => delivered().has("b T-1 v1 whole"))
  })
}

test "a letter that failed twice doesn't wait for all the others" {
  with_worker(() => {
    Peers.statuses["a"] = 500
    worker = start_command("{run} --rate 1 --per 10s")
    worker.type_text(builders("a b c d") + tender_line(bridge()))
    worker.close_input()
    expect becomes_true(1m, () => Peers.call_times.size == 2)
    Peers.statuses.clear()
    expect worker.wait_for_exit(1m) == 0
    expect Peers.delivered.map(mail => mail.to) == ["b", "a", "c", "d"]
  })
}

test "a refused letter is reported, and the next run tries it again" {
  with_worker(() => {
    Peers.statuses["ann"] = 422
    ended = run_command(run, input: builders("ann bo") + tender_line(bridge()))
    expect ended.exit_code == 1 and ended.stderr.contains("notices refused: 1")
    expect delivered() == ["bo T-1 v1 whole"] and Peers.call_times.size == 2

    Peers.statuses.clear()
    expect run_command(run).exit_code == 0
    expect delivered() == ["bo T-1 v1 whole", "ann T-1 v1 whole"]
  })
}

fn long_text() -> Text { "word ".repeat(4000) }

fn long_cancellation() -> Text {
  tender_line(Tender { ..bridge(), version: 2, status: :canceled, description: long_text() })
}

// Ann is delivered version 1, by a service that refuses long letters.
fn tell_ann() {
  Peers.limits_size = true
  expect run_command(run, input: builders("ann") + tender_line(bridge())).exit_code == 0
}

test "a cancellation that's too long for the service is sent short, and later whole" {
  with_worker(() => {
    tell_ann()
    ended = run_command(run, input: long_cancellation())
    expect ended.exit_code == 1 and ended.stderr.contains("notices refused: 1")
    expect delivered()[1..] == ["ann T-1 v2 short cancellation"]
    expect ended.stdout.contains(`version 2: cancellation notice (short) to "ann@example.com" sent`)
    expect Peers.delivered[1].subject == "Canceled tender T-1"

    expect run_command(run).exit_code == 1 and Peers.delivered.size == 2

    Peers.limits_size = false
    expect run_command(run).exit_code == 0
    expect delivered()[2..] == ["ann T-1 v2 cancellation"]
    expect Peers.delivered[2].text.contains("Title: Repaint the bridge")
  })
}

test "with a long title, those who were told get a short letter for each new deadline" {
  with_worker(() => {
    tell_ann()
    long = Tender { ..bridge(), title: long_text() }
    for input in [
      tender_line(Tender { ..long, version: 2 }),
      builders("bo") + tender_line(Tender { ..long, version: 3, deadline: day(40) }),
      tender_line(Tender { ..long, version: 4 }),
      tender_line(Tender { ..long, version: 5, value: 7 }),
    ] {
      expect run_command(run, input: input).exit_code == 1
    }

    expect delivered()[1..]
      == ["ann T-1 v3 short deadline_change", "ann T-1 v4 short deadline_change"]
  })
}

test "a short letter that's refused too is reported, and the next run sends it" {
  with_worker(() => {
    tell_ann()
    Peers.statuses["ann"] = 403
    ended = run_command(run, input: long_cancellation())
    expect ended.exit_code == 1 and ended.stderr.contains("notices refused: 1")
    expect ended.stderr.contains(`notice (short) to "ann@example.com" was refused`)

    Peers.statuses.clear()
    expect run_command(run).exit_code == 1
    expect delivered()[1..] == ["ann T-1 v2 short cancellation"]
  })
}

type Bulk = title | description
data Edition { status: Status, is_postponed: Bool, has_value: Bool, long_field: Bulk? }

// One run of the worker, which may get the next version, and what the service refuses meanwhile.
data Stage { edition: Edition?, takes_any_size: Bool, blocked: Person? }

type Stages = List<Stage> where it.size <= 6

fn Edition.tender(self, version: tender.Version) -> Tender {
  Tender {
    ..bridge(),
    version,
    status: @status,
    deadline: day(if @is_postponed { 40 } else { 30 }),
    value: if @has_value { 7 } else { none },
    title: if @long_field == :title { long_text() } else { "Paint" },
    description: if @long_field == :description { long_text() } else { "" },
  }
}

// The model of one supplier. `told` is the edition of the last letter that they were delivered.
data Reader { told: Edition?, was_refused: Bool = false }

// Returns the letter that they should get in this run: "full", or a short one's kind.
fn Reader.hear(edit self, latest: Edition, takes_any_size: Bool, is_blocked: Bool) -> Text? {
  is_news = if @told is some(told) { told != latest } else { latest.status is :open }
  if not (is_news or @was_refused) { return none }

  // The title is in every subject, and the description only if it's needed.
  needs_description = @was_refused or @told?.long_field != :description
  is_long = latest.long_field == :title or (latest.long_field == :description and needs_description)
  @was_refused = is_blocked or (is_long and not takes_any_size)
  if is_blocked { return none }

  earlier = @told
  if not @was_refused {
    @told = latest
    return "full"
  }

  told = try earlier
  if told.status == latest.status and told.is_postponed == latest.is_postponed { return none }
  @told = latest
  if told.status == latest.status { return "deadline_change" }
  if latest.status is :canceled { "cancellation" } else { "reopening" }
}

test "whatever is refused, just those whom a plain model names get a full or a short letter" (
  stages: Stages,
) {
  with_worker(() => {
    var latest = Edition { status: :open, is_postponed: false, has_value: false, long_field: none }
    var version = 1, input = builders("ann bo") + tender_line(latest.tender(1))
    var readers = Map.of(Person.all, person => (person, Reader { told: none }))
    first = Stage { edition: none, takes_any_size: false, blocked: :bo }
    for stage in [first] + stages {
      if stage.edition is some(edition) {
        latest = edition
        version += 1
        input = tender_line(edition.tender(version))
      }

      Peers.limits_size = not stage.takes_any_size
      Peers.statuses.clear()
      if stage.blocked is some(person) { Peers.statuses[person.name] = 403 }

      var expected = List<Text>()
      for person in Person.all {
        form = readers[person].hear(latest, stage.takes_any_size, stage.blocked == person)
        if form is some(name) { expected.push("{person.name} {version} {name}") }
      }

      earlier = Peers.delivered.size
      ended = run_command(run, input: replace(edit input, ""))
      expect (ended.exit_code == 1) == readers.any((_, reader) => reader.was_refused)
      expect ended.exit_code <= 1
      letters = Peers.delivered[earlier..].map(mail => {
        "{mail.to} {mail.version} {if mail.is_short() { mail.kind } else { "full" }}"
      })

      expect letters.sorted() == expected
    }
  })
}

test "whatever fails, a long cancellation is delivered once short and once whole" {
  with_worker(() => {
    tell_ann()
    _ = simulate(() => run_command(run, input: long_cancellation()))
    if each(false, true) {
      expect run_command(run, input: long_cancellation()).exit_code == 1
      expect delivered()[1..] == ["ann T-1 v2 short cancellation"]
    }

    // Late calls arrive first, as the service may not deliver a try whose repeat it has refused.
    wait(1m)
    Peers.limits_size = false
    expect run_command(run, input: long_cancellation()).exit_code == 0
    expect delivered().last() == "ann T-1 v2 cancellation"
  })
}

test "one blocked address doesn't stop the others' mail" {
  with_worker(() => {
    Peers.statuses["ann"] = 403
    ended = run_command(run, input: builders("ann bo cy") + tender_line(bridge()))
    expect ended.exit_code == 1 and ended.stderr.contains("notices refused: 1")
    expect ended.stderr.contains(`notice to "ann@example.com" was refused`)
    expect delivered() == ["bo T-1 v1 whole", "cy T-1 v1 whole"]

    Peers.statuses.clear()
    expect run_command(run).exit_code == 0
    expect delivered()[2..] == ["ann T-1 v1 whole"]
  })
}

test "no error for one address keeps mail from the others, unless README.md says that it stops" {
  status = each(400..600)
  with_worker(() => {
    Peers.statuses["ann"] = status
    worker = start_command("{run} --senders 1")
    worker.type_text(builders("ann bo cy") + tender_line(bridge()))
    if [401, 404, 405].has(status) {
      expect worker.wait_for_exit(1s) == 3
    } else {
      expect becomes_true(1m, () => delivered() == ["bo T-1 v1 whole", "cy T-1 v1 whole"])
    }
  })
}

test "a wrong token stops the worker, though its feed is open, and loses nothing" {
  with_worker(() => {
    set_peer("mail", :status(401))
    worker = start_command(run)
    worker.type_text(builders("ann bo") + tender_line(bridge()))
    expect worker.wait_for_exit(1s) == 3
      and worker.stderr().contains("check MAIL_URL and MAIL_TOKEN")

    set_peer("mail", :ok)
    expect run_command(run).exit_code == 0 and Peers.delivered.size == 2
  })
}

test "with a full disk, there's no receipt and no letter" {
  with_worker(() => {
    _ = run_command(run, input: builders("ann"))
    set_disk_fault(:full)
    ended = run_command(run, input: tender_line(bridge()))
    expect ended.exit_code == 3 and ended.stdout == "" and Peers.call_times.is_empty()
  })
}

// Checks that each of them was told of the tender, and last of its cancellation.
fn expect_cancellations(names: Str) {
  for name in names.words() {
    expect Peers.delivered.last_where(mail => mail.to == name)?.kind == "cancellation"
  }
}

test "whatever fails in a first notice, whoever got it also gets the cancellation" {
  with_worker(() => {
    first = builders("ann bo") + tender_line(bridge())
    _ = simulate(() => run_command(run, input: first))
    told = Peers.delivered.map(mail => mail.to).join(" ")
    expect run_command(run, input: cancellation(2)).exit_code == 0
    expect_cancellations(told)
  })
}

// What Ann should have been delivered of a new deadline. After five 500s her notice counts as
// refused, whether or not the service took it, and a short letter and the whole follow.
fn new_deadline_for_ann() -> List<Text> {
  notice: List<Text> = ["ann T-1 v2 deadline_change"]
  if not was_refused_by_500s("ann", "T-1") { return notice }
  notice.filter(line => delivered().has(line))
    + ["ann T-1 v2 short deadline_change", "ann T-1 v2 whole"]
}

test "whatever fails in an amendment, sending the feed again tells everyone once" {
  with_worker(() => {
    first = builders("ann") + tender_line(bridge())
    _ = run_command(run, input: first)
    feed =
      first + builders("bo") + tender_line(Tender { ..bridge(), version: 2, deadline: day(40) })
    _ = simulate(() => run_command(run, input: feed))
    expect run_command(run, input: feed).exit_code == 0
    expect delivered().sorted()
      == ["ann T-1 v1 whole"] + new_deadline_for_ann() + ["bo T-1 v2 whole"]
  })
}

test "whatever fails, a tender that got a receipt needn't be sent again" {
  with_worker(() => {
    ended = simulate(() => run_command(run, input: builders("ann") + tender_line(bridge())))
    expect run_command(run).exit_code == 0
    if ended.stdout.contains("saved") { expect delivered() == ["ann T-1 v1 whole"] }
  })
}

test "amendments race with a flaky service's late and lost replies" {
  with_worker(() => {
    set_peer("mail", :flaky(40))
    simulate(only: [], () => {
      worker = start_command(run)
      worker.type_text(builders("ann bo cy") + tender_line(bridge()))
      expect becomes_true(10m, () => Peers.delivered.size > 0)
      for version in 2..=3 {
        worker.type_text(tender_line(Tender { ..bridge(), version, deadline: day(u8(version)) }))
        wait(250ms)
      }

      worker.type_text(cancellation(4))
      worker.close_input()
      wait(40s)
      set_peer("mail", :ok)
      expect worker.wait_for_exit(10m) == 0
    })

    wait(30s)  // Any late calls arrive.
    expect_cancellations(Peers.delivered.map(mail => mail.to).join(" "))
    expect Peers.delivered.size >= 2
  })
}

fn ask(id: Str, name: Str? = none, limit: request.Limit? = none) -> Text {
  request_line(Request { id, supplier: name.map(who => supplier(who)), limit })
}

// Tenders T-1, T-2 and so on, which close on these days.
fn tenders_closing(days: [u8]) -> Text {
  var lines = ""
  for at, number in days {
    lines.add(tender_line(Tender { ..bridge(), id: "T-{at + 1}", deadline: day(number) }))
  }

  lines
}

fn request_receipts(stdout: Str) -> List<Str> {
  stdout.lines().filter(line => line.starts_with("catch-up "))
}

test "a supplier catches up on an earlier run's tenders, and then hears of a cancellation" {
  with_worker(() => {
    expect run_command(run, input: tenders_closing([30, 20])).exit_code == 0
    ended = run_command("{run} --senders 1", input: builders("ann") + ask("C-1", "ann"))
    expect ended.exit_code == 0
      and ended.stdout.lines()[0] == `catch-up "C-1": saved, with 2 to send`
    expect run_command(run, input: removal_line("ann", "works") + cancellation(2)).exit_code == 0
    expect delivered() == ["ann T-2 v1 whole", "ann T-1 v1 whole", "ann T-1 v2 cancellation"]
  })
}

test "a request that picked nothing doesn't pick afresh when the feed is sent again" {
  with_worker(() => {
    works = interest_line("ann", "works")
    feed =
      works + ask("C-1", "ann") + works.replace(`["works"]`, `["services"]`) + tender_line(bridge())
    first = run_command(run, input: feed)
    expect first.exit_code == 0
      and first.stdout.lines()
        == [`catch-up "C-1": saved, with 0 to send`, `"T-1" version 1: saved, with 0 matching`]

    expect run_command(run, input: feed) == CommandResult {
      stdout: "catch-up \"C-1\": skipped, as it's already saved\n"
        + "\"T-1\" version 1: skipped, as it's already saved\n",
    }

    expect Peers.call_times.is_empty()
  })
}

test "letters that are waiting or under way aren't picked again, and outlast a kill" {
  with_worker(() => {
    Peers.statuses["ann"] = 503
    worker = start_command(run)
    worker.type_text(tenders_closing([10, 20, 30]) + builders("ann") + ask("C-1", "ann", 2))
    wait(each(0s, 1m))
    worker.type_text(ask("C-2", "ann") + ask("C-3"))
    wait(1s)
    worker.signal(:kill)
    expect worker.wait_for_exit(1s) is not none
    expect request_receipts(worker.stdout()) == [
      `catch-up "C-1": saved, with 2 to send`,
      `catch-up "C-2": saved, with 1 to send`,
      `catch-up "C-3": saved, with 0 to send`,
    ]

    Peers.statuses.clear()
    expect run_command(run).exit_code == 0
    expect delivered() == ["ann T-1 v1 whole", "ann T-2 v1 whole", "ann T-3 v1 whole"]
  })
}

test "after a restart, a request's id is rejected for other terms, but not for another spelling" {
  with_worker(() => {
    line = `{"type":"catch_up","id":"T-1","supplier":"ann@example.com",`
      + `"closes_after":"2027-03-02T12:00:00.123456789Z"}`
      + "\n"
    expect run_command(run, input: tender_line(bridge()) + line).exit_code == 0

    respelled = line.replace("ann", "Ann").replace("T12", "T14").replace("Z", "+02:00")
    expect run_command(run, input: builders("ann") + respelled + ask("T-1", "ann"))
      == CommandResult {
        exit_code: 1,
        stdout: "catch-up \"T-1\": skipped, as it's already saved\n"
          + "catch-up \"T-1\": rejected, as that id is saved with other terms\n",
        stderr: "tenders: lines rejected: 1, notices refused: 0\n",
      }

    expect Peers.call_times.is_empty()
  })
}

// One run of the worker, which gets some interests, a decline, the next version of a tender, and a
// request. There are few ids, so that some requests are repeated or conflicting.
data Visit {
  saved: List<(Person, Trade)>,
  removed: (Person, Trade)?,
  declined: (Person, Few)?,
  edition: (Few, Terms)?,
  id: Few,
  asking: Asking,
}

data Asking { person: Person?, is_limited: Bool }
type Visits = List<Visit> where it.size <= 6

// The model of all that's saved. `known` has the terms that each was last told of each tender.
data Office {
  interests: Set<(Person, Trade)> = Set(),
  tenders: Map<Few, Terms> = Map(),
  requests: Map<Few, Asking> = Map(),
  known: Map<(Person, Few), Terms> = Map(),
  declined: Set<(Person, Few)> = Set(),
}

fn Office.suits(self, person: Person, terms: Terms) -> Bool {
  terms.status is :open and @interests.has((person, terms.trade))
}

// Returns who hears of the new version.
fn Office.publish(edit self, lot: Few, terms: Terms) -> List<(Person, Few)> {
  @tenders[lot] = terms
  Person.all.map(person => (person, lot)).filter(pair => {
    told = @known.get(pair) else return @suits(pair.0, terms) and not @declined.has(pair)
    is_canceled = told.status is :open and terms.status is :canceled
    if @declined.has(pair) {
      is_canceled or told.is_postponed != terms.is_postponed
    } else {
      told != terms
    }
  })
}

fn Office.picks(self, asking: Asking) -> List<(Person, Few)> {
  lots = @tenders.keys().sorted_by(lot => (@tenders[lot].is_postponed, lot))
  Person.all.filter(person => (asking.person else person) == person).flat_map(person => {
    missed = lots.filter(lot => {
      @suits(person, @tenders[lot])
        and not (@known.has((person, lot)) or @declined.has((person, lot)))
    })

    missed.first_items(if asking.is_limited { 1 } else { missed.size }).map(lot => (person, lot))
  })
}

test "across restarts, requests send just the letters that a plain model names" (visits: Visits) {
  with_worker(() => {
    var office = Office {}, input = ""

    // Every tender is published before anyone is interested.
    for lot in u8(0)..=4 {
      terms = Terms { trade: :works, status: :open, is_postponed: lot < 2 }
      _ = office.publish(lot, terms)
      input.add(terms.line("T-{lot}", 1))
    }

    for at, visit in visits {
      for (person, trade) in visit.saved {
        input.add(interest_line(person.name, trade.name))
        office.interests.add((person, trade))
      }

      if visit.removed is some((person, trade)) {
        input.add(removal_line(person.name, trade.name))
        office.interests.swap_remove((person, trade))
      }

      if visit.declined is some((person, lot)) {
        input.add(decline_line(person.name, "T-{lot}"))
        office.declined.add((person, lot))
      }

      var expected = List<(Person, Few)>()
      if visit.edition is some((lot, terms)) {
        input.add(terms.line("T-{lot}", at + 2))
        expected = office.publish(lot, terms)
        for pair in expected { office.known[pair] = terms }
      }

      asking = visit.asking
      input.add(ask("C-{visit.id}", asking.person?.name, if asking.is_limited { 1 } else { none }))
      news = if office.requests.get(visit.id) is some(saved) {
        if saved == asking { "skipped" } else { "rejected" }
      } else {
        office.requests[visit.id] = asking
        picks = office.picks(asking)
        for pair in picks { office.known[pair] = office.tenders[pair.1] }
        expected.extend(picks)
        "saved, with {picks.size} to send"
      }

      earlier = Peers.delivered.size
      ended = run_command(run, input: replace(edit input, ""))
      expect (ended.exit_code == 1) == (news == "rejected") and ended.exit_code <= 1
      expect ended.stdout.contains("catch-up \"C-{visit.id}\": {news}")
      expect Peers.delivered[earlier..].map(mail => "{mail.to} {mail.tender}").sorted()
        == expected.map(((person, lot)) => "{person.name} T-{lot}").sorted()
    }
  })
}

test "whatever fails, a request takes effect once when the feed is sent again" {
  with_worker(() => {
    feed = tenders_closing([30, 10, 20]) + builders("ann bo") + ask("C-1", limit: 2)
    _ = simulate(() => run_command(run, input: feed))
    expect run_command(run, input: feed).exit_code == 0
    expect delivered().sorted()
      == ["ann T-2 v1 whole", "ann T-3 v1 whole", "bo T-2 v1 whole", "bo T-3 v1 whole"]
  })
}

test "whatever fails, a request is saved whole or not at all, and is saved if it got a receipt" {
  with_worker(() => {
    expect run_command(run, input: tenders_closing([30, 20]) + builders("ann bo")).exit_code == 0
    ended = simulate(() => run_command(run, input: ask("C-1")))
    expect run_command(run).exit_code == 0
    expect Peers.delivered.size == 4 or (Peers.delivered.is_empty() and ended.stdout == "")
  })
}

test "whatever fails in a request, whoever it told also gets the cancellation" {
  with_worker(() => {
    _ = simulate(
      () => run_command(run, input: tender_line(bridge()) + builders("ann bo") + ask("C-1"))
    )
    told = Peers.delivered.map(mail => mail.to).join(" ")
    expect run_command(run, input: cancellation(2)).exit_code == 0
    expect_cancellations(told)
  })
}

test "an amendment before a picked letter starts is sent whole, or not at all if it doesn't match" {
  with_worker(() => {
    worker = start_command("{run} --rate 1 --per 10s")
    worker.type_text(tender_line(bridge()) + builders("ann bo cy") + interest_line("cy", "it"))
    worker.type_text(ask("C-1"))
    expect becomes_true(1m, () => Peers.delivered.size == 1)
    worker.type_text(tender_line(Tender { ..bridge(), version: 2, categories: codes("it") }))
    worker.close_input()
    expect worker.wait_for_exit(1m) == 0
    expect delivered() == ["ann T-1 v1 whole", "cy T-1 v2 whole", "ann T-1 v2 amendment"]
  })
}

test "a request neither picks nor retries a letter that was refused" {
  with_worker(() => {
    Peers.statuses["ann"] = 403
    worker = start_command(run)
    worker.type_text(builders("ann") + tender_line(bridge()))
    wait(1s)
    worker.type_text(builders("bo") + ask("C-1"))
    worker.close_input()
    expect worker.wait_for_exit(1m) == 1 and addressees() == ["ann", "bo"]
    expect request_receipts(worker.stdout()) == [`catch-up "C-1": saved, with 1 to send`]
  })
}

test "a request goes by the clock when it's taken in, even one that has been put back" {
  with_worker(() => {
    worker = start_command(run)
    worker.type_text(tenders_closing([2, 30]) + builders("ann"))
    for (id, shift) in [("C-1", 24h * 5), ("C-2", 24h * -5)] {
      move_clock(shift)
      worker.type_text(ask(id))
      wait(1s)
    }

    worker.close_input()
    expect worker.wait_for_exit(1s) == 0
    expect delivered() == ["ann T-2 v1 whole", "ann T-1 v1 whole"]
  })
}

test "requests and amendments race with a flaky service's late and lost replies" {
  with_worker(() => {
    set_peer("mail", :flaky(40))
    simulate(only: [], () => {
      worker = start_command(run)
      worker.type_text(tenders_closing([10, 20]) + builders("ann bo cy") + ask("C-0", limit: 1))
      expect becomes_true(10m, () => Peers.delivered.size > 0)
      for version in 2..=3 {
        worker.type_text(ask("C-{version}"))
        worker.type_text(tender_line(Tender { ..bridge(), version, deadline: day(u8(version)) }))
        wait(250ms)
      }

      worker.type_text(cancellation(4) + ask("C-4"))
      worker.close_input()
      wait(40s)
      set_peer("mail", :ok)
      expect worker.wait_for_exit(10m) == 0
    })

    wait(30s)  // Any late calls arrive.
    first = Peers.delivered.filter(mail => mail.tender == "T-1")
    second = Peers.delivered.filter(mail => mail.tender == "T-2")
    for mail in first {
      expect first.last_where(other => other.to == mail.to)?.kind == "cancellation"
    }

    expect second.map(mail => mail.to).sorted() == ["ann", "bo", "cy"]
  })
}

test "someone who was told and then declines isn't sent a new description or value" {
  with_worker(() => {
    expect run_command(run, input: builders("ann bo") + tender_line(bridge())).exit_code == 0
    second = Tender { ..bridge(), version: 2, description: "Includes drains" }
    expect run_command(run, input: decline_line("ann", "T-1") + tender_line(second))
      == CommandResult {
        stdout: "\"T-1\" version 2: saved, with 1 matching\n"
          + "\"T-1\" version 2: amendment notice to \"bo@example.com\" sent\n",
      }

    third = Tender { ..second, version: 3, value: 7 }
    expect run_command(run, input: tender_line(third)).exit_code == 0
    expect delivered()
      == ["ann T-1 v1 whole", "bo T-1 v1 whole", "bo T-1 v2 amendment", "bo T-1 v3 amendment"]
  })
}

test "a decline drops a first letter that's waiting, and no request or resent feed brings it back" {
  with_worker(() => {
    slow = "{run} --rate 1"
    first = builders("ann bo") + tenders_closing([30, 30]) + decline_line("ann", "T-1")
    expect run_command(slow, input: first).exit_code == 0
    expect delivered().sorted() == ["ann T-2 v1 whole", "bo T-1 v1 whole", "bo T-2 v1 whole"]
    expect run_command(slow, input: ask("C-1", "ann"))
      == CommandResult { stdout: "catch-up \"C-1\": saved, with 0 to send\n" }
    expect run_command(slow, input: first + ask("C-1", "ann")).exit_code == 0
    expect Peers.call_times.size == 3
  })
}

test "someone who was told and then declines still gets a new deadline and the cancellation" {
  with_worker(() => {
    moved = Tender { ..bridge(), version: 3, value: 7, deadline: day(40) }
    for input in [
      builders("ann") + tender_line(bridge()),
      decline_line("ann", "T-1") + tender_line(Tender { ..bridge(), version: 2, value: 7 }),
      tender_line(moved),
      tender_line(Tender { ..moved, version: 4, status: :canceled }),
      tender_line(Tender { ..moved, version: 5 }),
    ] {
      expect run_command(run, input: input).exit_code == 0
    }

    expect delivered()
      == ["ann T-1 v1 whole", "ann T-1 v3 deadline_change", "ann T-1 v4 cancellation"]
    expect Peers.delivered[1].text.contains("since version 1")
      and Peers.delivered[1].text.contains("Value: 7.00")
      and Peers.delivered[1].text.contains("You declined it")
  })
}

test "a decline from before the tender and the interest is kept, and uses up none of a limit" {
  with_worker(() => {
    _ = run_command(run)  // This reports that it has made a journal.
    expect run_command(run, input: decline_line("ann", "T-1")) == CommandResult {}
    ended = run_command(
      run,
      input: tenders_closing([10, 20, 30]) + builders("ann") + ask("C-1", limit: 1),
    )
    expect ended.exit_code == 0 and delivered() == ["ann T-2 v1 whole"]
  })
}

test "a letter that's being retried is finished after a decline, even by the next run" {
  with_worker(() => {
    Peers.statuses["ann"] = 500
    worker = start_command(run)
    worker.type_text(builders("ann") + tender_line(bridge()))
    expect becomes_true(1m, () => Peers.call_times.size == 1)
    worker.type_text(
      decline_line("ann", "T-1") + tender_line(Tender { ..bridge(), version: 2, value: 7 })
    )
    wait(10s)
    worker.signal(:kill)
    expect worker.wait_for_exit(1s) is not none

    Peers.statuses.clear()
    expect run_command(run).exit_code == 0 and delivered() == ["ann T-1 v1 whole"]
  })
}

test "a decline drops an update that's waiting, unless it has a new deadline or a cancellation" {
  (update, expected) = each(
    (tender_line(Tender { ..bridge(), version: 2, title: "Paint" }), ""),
    (
      tender_line(Tender { ..bridge(), version: 2, deadline: day(40) }),
      "ann T-1 v2 deadline_change",
    ),
    (cancellation(2), "ann T-1 v2 cancellation"),
  )

  with_worker(() => {
    tell_ann()
    expect run_command(run, input: update + decline_line("ann", "T-1")).exit_code == 0
    expect delivered()[1..].join(", ") == expected
  })
}

test "a refused first letter counts in its run, and isn't tried again after a decline" {
  with_worker(() => {
    Peers.statuses["ann"] = 403
    worker = start_command("{run} --rate 1 --per 10s")
    worker.type_text(builders("ann bo") + tender_line(bridge()))
    wait(15s)
    worker.type_text(decline_line("ann", "T-1"))
    worker.close_input()
    expect worker.wait_for_exit(1m) == 1 and worker.stderr().contains("notices refused: 1")

    Peers.statuses.clear()
    expect run_command(run, input: cancellation(2)).exit_code == 0
    expect delivered() == ["bo T-1 v1 whole", "bo T-1 v2 cancellation"]
  })
}

test "after a decline, a cancellation that's too long is sent short, and that's all" {
  with_worker(() => {
    tell_ann()
    ended = run_command(run, input: decline_line("ann", "T-1") + long_cancellation())
    expect ended.exit_code == 1 and ended.stderr.contains("notices refused: 1")

    Peers.limits_size = false
    expect run_command(run).exit_code == 0
    expect delivered()[1..] == ["ann T-1 v2 short cancellation"]
  })
}

test "whatever fails, a decline is saved by the next receipt or the end of the run" {
  with_worker(() => {
    more = each("", tender_line(Tender { ..bridge(), id: "T-2" }))
    ended = simulate(() => run_command(run, input: decline_line("ann", "T-1") + more))
    expect run_command(run, input: builders("ann bo") + tender_line(bridge())).exit_code == 0
    if ended.exit_code == 0 or ended.stdout.contains("saved") {
      expect delivered() == ["bo T-1 v1 whole"]
    }
  })
}

test "whatever fails around a decline, it costs nobody another letter when the feed is sent again" {
  with_worker(() => {
    expect run_command(run, input: builders("ann") + tender_line(bridge())).exit_code == 0
    feed = decline_line("ann", "T-1")
      + decline_line("bo", "T-1")
      + builders("bo cy")
      + tender_line(Tender { ..bridge(), version: 2, deadline: day(40) })
      + tender_line(Tender { ..bridge(), id: "T-2" })
    _ = simulate(() => run_command(run, input: feed))
    expect run_command(run, input: feed).exit_code == 0
    expect delivered().sorted() == [
      "ann T-1 v1 whole",
      "ann T-1 v2 deadline_change",
      "ann T-2 v1 whole",
      "bo T-2 v1 whole",
      "cy T-1 v2 whole",
      "cy T-2 v1 whole",
    ]
  })
}

test "declines race with a flaky service's late and lost replies" {
  with_worker(() => {
    set_peer("mail", :flaky(40))
    simulate(only: [], () => {
      worker = start_command(run)
      worker.type_text(builders("ann bo cy di") + tenders_closing([10, 20]))
      expect becomes_true(10m, () => Peers.delivered.size > 0)
      for at, name in ["cy", "ann", "bo"] {
        worker.type_text(decline_line(name, "T-1"))
        worker.type_text(tender_line(Tender {
          ..bridge(),
          version: at + 2,
          title: "Paint {at}",
          deadline: day(10),
        }))

        wait(100ms)
      }

      worker.type_text(cancellation(5))
      worker.close_input()
      wait(40s)
      set_peer("mail", :ok)
      expect worker.wait_for_exit(10m) == 0
    })

    wait(30s)  // Any late calls arrive.
    first = Peers.delivered.filter(mail => mail.tender == "T-1")
    for mail in first {
      expect first.last_where(other => other.to == mail.to)?.kind == "cancellation"
    }

    expect not first.any(mail => mail.to == "cy" and mail.kind == "amendment")
    second = Peers.delivered.filter(mail => mail.tender == "T-2")
    expect second.map(mail => mail.to).sorted() == ["ann", "bo", "cy", "di"]
  })
}

test "on a live feed, what was refused for a moment is sent a minute later" {
  with_worker(() => {
    worker = start_command(run)
    worker.type_text(builders("ann") + tender_line(bridge()))
    wait(1s)
    Peers.statuses["ann"] = 403
    worker.type_text(cancellation(2) + tender_line(Tender { ..bridge(), id: "T-2" }))
    wait(2s)
    Peers.statuses.clear()

    if each(true, false) {
      wait(88s)
      expect delivered()[1..] == ["ann T-1 v2 cancellation", "ann T-2 v1 whole"]
      expect Peers.delivered[1].text.contains("Title: Repaint the bridge")
      worker.close_input()
      expect worker.wait_for_exit(1s) == 0 and Peers.delivered.size == 3
    } else {
      worker.close_input()
      expect worker.wait_for_exit(1s) == 1 and Peers.delivered.size == 1
    }
  })
}

// Returns the whole seconds from the first try of a full letter of that version to each try.
fn seconds_of_tries(version: Int) -> List<Int> {
  var times = List<Moment>()
  for at, mail in Peers.tried {
    if mail.version == version and not mail.is_short() { times.push(Peers.call_times[at]) }
  }

  times.map(time => (time - times[0]).seconds())
}

test "a letter that stays too long is tried half as often each time, and sent short only once" {
  with_worker(() => {
    tell_ann()
    worker = start_command(run)
    worker.type_text(long_cancellation())
    wait(5m)
    expect seconds_of_tries(2) == [0, 60, 180]
    wait(1h)
    expect seconds_of_tries(2) == [0, 60, 180, 420, 900, 1860, 3780]
    expect delivered()[1..] == ["ann T-1 v2 short cancellation"] and Peers.tried.size == 9
  })
}

test "the wait after a refusal starts afresh with each version" {
  with_worker(() => {
    Peers.statuses["ann"] = 403
    worker = start_command(run)
    worker.type_text(builders("ann") + tender_line(bridge()))
    wait(each(30s, 150s))
    worker.type_text(tender_line(Tender { ..bridge(), version: 2, value: 7 }))
    wait(5m)
    expect seconds_of_tries(2) == [0, 60, 180]
  })
}

table Answer | status: Int {
  bad        | 400
  forbidden  | 403
  too_large  | 413
  unreadable | 422
  busy       | 429
  broken     | 500
  no_gateway | 502
  away       | 503
}

// A while in which the service gives these answers, and which may begin with the next version.
data Spell { edition: Edition?, answers: Map<Person, Answer>, limits_size: Bool, seconds: u8 }

type Spells = List<Spell> where it.size <= 5

test "whatever the service did for a while, everyone is brought up to date without a restart" (
  spells: Spells,
) {
  with_worker(() => {
    first = Edition { status: :open, is_postponed: false, has_value: false, long_field: none }
    var versions: List<Tender> = [first.tender(1)], length = 0s
    worker = start_command(run)
    worker.type_text(builders("ann bo") + tender_line(versions[0]))
    wait(1s)
    for spell in spells {
      Peers.limits_size = spell.limits_size
      Peers.statuses.clear()
      for person, answer in spell.answers { Peers.statuses[person.name] = answer.status }
      if spell.edition is some(edition) {
        versions.push(edition.tender(versions.size + 1))
        worker.type_text(tender_line(versions[versions.size - 1]))
      }

      wait(1s * Int(spell.seconds))
      length += 1s * Int(spell.seconds)
    }

    // No wait is much longer than the trouble that led to it.
    Peers.limits_size = false
    Peers.statuses.clear()
    wait(length + 2m)
    for person in Person.all {
      last = Peers.delivered.last_where(mail => mail.to == person.name) else panic("they were told")
      expect not last.is_short()
      expect versions[last.version - 1].has_same_terms(versions[versions.size - 1])
    }

    worker.close_input()
    expect worker.wait_for_exit(1s) == 0
  })
}

test "refused letters that are due again don't keep a run going once its feed has ended" {
  with_worker(() => {
    names = numbered("s", 20)
    for name in names.words() { Peers.statuses[name] = 403 }
    worker = start_command("{run} --rate 1 --per 10s")
    worker.type_text(builders(names) + tender_line(bridge()))
    wait(20m)
    expect Set.of(addressees()).size == 20
    worker.close_input()
    expect worker.wait_for_exit(1s) == 1 and worker.stderr().contains("notices refused: 20")
  })
}

test "a refused letter isn't tried again after a decline, or once the feed has ended" {
  with_worker(() => {
    Peers.statuses["ann"] = 403
    Peers.failures["bo"] = 8
    worker = start_command(run)
    worker.type_text(builders("ann bo") + tender_line(bridge()))
    wait(1s)
    if each(false, true) {
      worker.type_text(decline_line("ann", "T-1"))
    } else {
      worker.close_input()
    }

    expect becomes_true(10m, () => delivered() == ["bo T-1 v1 whole"])
    expect addressees().count(name => name == "ann") == 1
  })
}

test "whatever fails as a refused cancellation is tried again, it's delivered once" {
  with_worker(() => {
    tell_ann()
    Peers.statuses["ann"] = 403
    worker = start_command(run)
    worker.type_text(cancellation(2))
    wait(2s)

    // The faults come after the refusals, as the service may not refuse what it will yet deliver.
    Peers.statuses.clear()
    simulate(() => wait(70s))
    worker.signal(:kill)
    expect worker.wait_for_exit(1s) is not none

    expect run_command(run).exit_code == 0
    expect delivered() == ["ann T-1 v1 whole", "ann T-1 v2 cancellation"]
  })
}

// Each of `urgent` matches that many tenders, and each of `others` one with a later deadline.
fn crowd(urgent: Str, count: Size, others: Str) -> Text {
  later = Tender { ..bridge(), id: "later", categories: codes("it"), deadline: day(40) }
  builders(urgent)
    + others.words().map(name => interest_line(name, "it")).join("")
    + tenders_closing(List.filled(count, u8(30)))
    + tender_line(later)
}

test "addresses that are always paused don't hold up a hundred others" {
  urgent = each("ann cy", "ann")
  with_worker(() => {
    status = each(503, 429)
    for name in urgent.words() { Peers.statuses[name] = status }
    worker = start_command(run)
    worker.type_text(crowd(urgent, 20, numbered("s", 100)))
    worker.close_input()
    expect becomes_true(1m, () => Peers.delivered.size == 100)

    times = Peers.call_times
    for at in 1..times.size {
      if Peers.statuses.has(Peers.tried[at - 1].to) { expect times[at] - times[at - 1] >= 5s }
    }

    Peers.statuses.clear()
    expect worker.wait_for_exit(1m) == 0
    expect Peers.delivered.size == 100 + 20 * urgent.words().count()
  })
}

test "an address that's paused between others' deliveries goes behind them for five minutes" {
  with_worker(() => {
    Peers.statuses["ann"] = 503
    worker = start_command("{run} --rate 1 --per 10s")
    worker.type_text(crowd("ann", 3, numbered("s", 40)))
    expect becomes_true(1m, () => Peers.tried.size == 4)
    expect addressees() == ["ann", "ann", "s0", "ann"]

    Peers.statuses.clear()
    wait(290s)
    expect not addressees()[4..].has("ann")
    wait(40s)
    expect addressees().last_items(3) == ["ann", "ann", "ann"]
  })
}

// An address that's always paused, how many letters it's owed, and the days until their deadline.
data Jam { is_busy: Bool, letters: Letters, days: Few }

type Letters = u8 where 1 <= it <= 15
type Jams = List<Jam> where it.size <= 3

test "however many letters it's owed, an address costs the others no more than three pauses" (
  jams: Jams,
  others: Letters,
  have_others_failed: Bool,
) {
  with_worker(() => {
    names = numbered("s", Int(others))
    worker = start_command(run)
    var input = builders(names) + tender_line(Tender { ..bridge(), deadline: day(12) })
    if have_others_failed {
      for name in names.words() { Peers.statuses[name] = 500 }
      worker.type_text(replace(edit input, ""))
      wait(4s)
      Peers.statuses.clear()
    }

    for at, jam in jams {
      name = "jam{at}"
      Peers.statuses[name] = if jam.is_busy { 429 } else { 503 }
      input.add(interest_line(name, name))
      for number in 0..jam.letters {
        tender = Tender { ..bridge(), categories: codes(name), deadline: day(jam.days + 10) }
        input.add(tender_line(Tender { ..tender, id: "{name}-{number}" }))
      }
    }

    worker.type_text(input)
    expect becomes_true(5m, () => Peers.delivered.size == others)
    last = addressees().find_last_where(name => not Peers.statuses.has(name)) else 0
    expect addressees()[..last].count(name => Peers.statuses.has(name)) <= 3 * jams.size
  })
}

test "an address that's behind is back in its place once one of its letters is delivered" {
  with_worker(() => {
    Peers.statuses["ann"] = 503
    worker = start_command("{run} --rate 1 --per 10s")
    worker.type_text(crowd("ann", 3, "bo"))
    expect becomes_true(1m, () => addressees() == ["ann", "ann", "bo", "ann"])
    Peers.statuses.clear()
    expect becomes_true(1m, () => Peers.delivered.size == 2)

    worker.type_text(tender_line(Tender {
      ..bridge(),
      id: "far",
      categories: codes("it"),
      deadline: day(50),
    }))

    worker.close_input()
    expect worker.wait_for_exit(1m) == 0 and addressees()[4..] == ["ann", "ann", "ann", "bo"]
  })
}

test "someone who was paused in an outage isn't kept waiting for ever by an address that still is" {
  with_worker(() => {
    set_peer("mail", :status(503))
    Peers.statuses["ann"] = 503
    worker = start_command(run)
    worker.type_text(crowd("ann", 20, "bo"))
    wait(each(1m, 1h))
    set_peer("mail", :ok)
    expect becomes_true(30m, () => delivered() == ["bo later v1 whole"])
  })
}

fn long_amendment() -> Text {
  tender_line(Tender { ..bridge(), version: 2, description: long_text() })
}

test "a long letter that always gets 500 gives way to the cancellation that follows it" {
  with_worker(() => {
    tell_ann()
    Peers.size_status = 500
    worker = start_command(run)
    worker.type_text(long_amendment())
    expect becomes_true(1s, () => Peers.tried.size == 2)
    worker.type_text(tender_line(Tender {
      ..bridge(),
      version: 3,
      status: :canceled,
      description: "",
    }))

    worker.close_input()
    expect worker.wait_for_exit(1m) == 0
    expect Peers.tried.map(mail => mail.version) == [1, 2, 2, 2, 2, 2, 3]
    expect delivered()[1..] == ["ann T-1 v3 cancellation"]
    expect Peers.delivered[1].text.contains("Title: Repaint the bridge")
  })
}

test "a long cancellation is sent short after five 500s" {
  with_worker(() => {
    tell_ann()
    Peers.size_status = 500
    ended = run_command(run, input: long_cancellation())
    expect ended.exit_code == 1 and ended.stderr.contains("notices refused: 1")
    expect delivered()[1..] == ["ann T-1 v2 short cancellation"] and seconds_of_tries(2).size == 5
  })
}

test "once its short letter is delivered, a letter that always gets 500 keeps its run from ending" {
  with_worker(() => {
    tell_ann()
    Peers.size_status = 500
    expect run_command(run, input: long_cancellation()).exit_code == 1
    expect delivered()[1..] == ["ann T-1 v2 short cancellation"] and seconds_of_tries(2).size == 5

    earlier = Peers.tried.size
    worker = start_command(run)
    worker.close_input()
    expect worker.wait_for_exit(1m) is none
    expect deliveries(Peers.tried[earlier..]) == List.filled(6, "ann T-1 v2 cancellation")

    Peers.limits_size = false
    expect worker.wait_for_exit(1m) == 0 and delivered()[2..] == ["ann T-1 v2 cancellation"]
    expect Peers.delivered[2].text.contains("Title: Repaint the bridge")
  })
}

test "a failing letter is still retried if it holds back no status or deadline, or may yet arrive" {
  (status, input) = each(
    (500, long_amendment()),
    (500, tender_line(Tender { ..bridge(), id: "T-2", version: 2, title: long_text() })),
    (502, long_cancellation()),
    (0, long_cancellation()),
  )

  with_worker(() => {
    tell_ann()
    Peers.size_status = status
    worker = start_command(run)
    worker.type_text(input)
    worker.close_input()
    expect worker.wait_for_exit(10m) is none and not worker.stderr().contains("refused")
    expect seconds_of_tries(2).size >= 10 and Peers.delivered.size == 1
    Peers.limits_size = false
    expect worker.wait_for_exit(10m) == 0 and Peers.delivered.size == 2
  })
}

// The next version, how long it stands, and whether the worker is then killed and started again.
data Revision { edition: Edition, seconds: u8, is_restarted: Bool }

type Revisions = List<Revision> where it.size <= 4

test "though long letters never get through, whoever was told gets the status and the deadline" (
  revisions: Revisions,
  is_refused_by_500: Bool,
) {
  with_worker(() => {
    tell_ann()
    Peers.size_status = if is_refused_by_500 { 500 } else { 413 }
    var versions: List<Tender> = [bridge()], worker = start_command(run)
    for revision in revisions {
      versions.push(revision.edition.tender(versions.size + 1))
      worker.type_text(tender_line(versions[versions.size - 1]))
      wait(1s * Int(revision.seconds) + 50ms)
      if revision.is_restarted {
        worker.signal(:kill)
        expect worker.wait_for_exit(1s) is not none
        worker = start_command(run)
      }
    }

    wait(6m)
    told = versions[Peers.delivered[Peers.delivered.size - 1].version - 1]
    latest = versions[versions.size - 1]
    expect told.status == latest.status and told.deadline == latest.deadline
  })
}

test "only a letter's own 500s in a row, and in one run, make a refusal" {
  break_in_row: Int? = each(some(0), some(502), some(503), none)  // None is a restart.
  with_worker(() => {
    tell_ann()
    Peers.size_status = 500
    var worker = start_command(run)
    worker.type_text(long_cancellation())
    expect becomes_true(1m, () => seconds_of_tries(2).size == 4)
    if break_in_row is some(status) {
      Peers.size_status = status
      expect becomes_true(1m, () => seconds_of_tries(2).size == 5)
      Peers.size_status = 500
    } else {
      worker.signal(:kill)
      expect worker.wait_for_exit(1s) is not none
      worker = start_command(run)
    }

    earlier = seconds_of_tries(2).size
    worker.close_input()
    expect worker.wait_for_exit(20m) == 1 and seconds_of_tries(2).size == earlier + 5
  })
}

test "a short letter is never refused by 500s" {
  with_worker(() => {
    tell_ann()
    Peers.statuses["ann"] = 500
    worker = start_command(run)
    worker.type_text(cancellation(2))
    worker.close_input()
    expect worker.wait_for_exit(10m) is none and seconds_of_tries(2).size == 5
    Peers.statuses.clear()
    expect worker.wait_for_exit(10m) == 1 and delivered()[1..] == ["ann T-1 v2 short cancellation"]
  })
}

test "a letter that has had many 500s is refused at its next, once it holds back a cancellation" {
  with_worker(() => {
    tell_ann()
    Peers.size_status = 500
    worker = start_command(run)
    worker.type_text(long_amendment())
    expect becomes_true(10m, () => seconds_of_tries(2).size == 8)
    worker.type_text(cancellation(3))
    worker.close_input()
    expect worker.wait_for_exit(5m) == 0 and seconds_of_tries(2).size == 9
    expect delivered()[1..] == ["ann T-1 v3 cancellation"]
  })
}

fn roof(version: tender.Version, status: Status, deadline: Moment = day(30)) -> Text {
  tender_line(Tender { ..bridge(), version, title: "Roof", status, deadline })
}

test "a new deadline of a canceled tender says that it's still canceled" {
  with_worker(() => {
    for input in [
      builders("ann") + roof(1, :open),
      roof(2, :canceled),
      roof(3, :canceled, day(40)),
    ] {
      expect run_command(run, input: input).exit_code == 0
    }

    expect delivered()[2..] == ["ann T-1 v3 deadline_change"]
    expect Peers.delivered[2].subject == "Change to canceled tender T-1: Roof"
    expect Peers.delivered[2].text == """
      Tender T-1, version 3
      This has changed since version 2:

      Deadline: 2027-04-10T00:00:00Z

      The tender is still canceled.

      """
  })
}

// If the key differed from an earlier release's, an upgrade at that moment would send it twice.
test "a change to a canceled tender keeps its key if the worker is killed before the reply" {
  with_worker(() => {
    for input in [builders("ann") + roof(1, :open), roof(2, :canceled)] {
      expect run_command(run, input: input).exit_code == 0
    }

    Peers.delay_ms = 10_000
    worker = start_command(run)
    worker.type_text(roof(3, :canceled, day(40)))
    expect becomes_true(1s, () => Peers.delivered.size == 3)
    worker.signal(:kill)
    expect worker.wait_for_exit(1s) is not none

    expect run_command(run).exit_code == 0 and delivered()[2..] == ["ann T-1 v3 deadline_change"]
    expect Peers.tried[2..] == [Peers.delivered[2], Peers.delivered[2]]
    expect Peers.keys.keys()[2..]
      == ["c6ffc0666dca66e803f448abce560b19d6d2e7fde2e50a2cc4c506ce2267a404"]
  })
}
