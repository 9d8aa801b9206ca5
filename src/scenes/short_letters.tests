// The short letter that follows a refusal.
import server/scenarios { Peers, run_command, wait }
import ../samples { bridge, day, tender_line }
import ../tender { Tender }
import ./fake_mail { FakeMail }
import ./helpers {
  Edition, Person, builders, cancellation, delivered, long_cancellation, long_text, run, tell_ann,
  with_worker,
}

with scenarios, Peers = FakeMail {}

test "a cancellation that's too long for the service is sent short, and later whole" {
  with_worker(() => {
    tell_ann()
    ended = run_command(run, input: long_cancellation())
    expect ended.exit_code == 1 and ended.stderr.contains("notices refused: 1")
    expect delivered()[1..] == ["ann T-1 v2 short cancellation"]
    expect ended.stdout.contains(`version 2: cancellation notice (short) to "ann@example.com" sent`)
    expect Peers.delivered[1].subject == "Canceled tender T-1"

    expect run_command(run).exit_code == 1 and Peers.delivered.size == 2

    Peers.limits_size = false
    expect run_command(run).exit_code == 0
    expect delivered()[2..] == ["ann T-1 v2 cancellation"]
    expect Peers.delivered[2].text.contains("Title: Repaint the bridge")
  })
}

test "with a long title, those who were told get a short letter for each new deadline" {
  with_worker(() => {
    tell_ann()
    long = Tender { ..bridge(), title: long_text() }
    for input in [
      tender_line(Tender { ..long, version: 2 }),
      builders("bo") + tender_line(Tender { ..long, version: 3, deadline: day(40) }),
      tender_line(Tender { ..long, version: 4 }),
      tender_line(Tender { ..long, version: 5, value: 7 }),
    ] {
      expect run_command(run, input: input).exit_code == 1
    }

    expect delivered()[1..]
      == ["ann T-1 v3 short deadline_change", "ann T-1 v4 short deadline_change"]
  })
}

test "a short letter that's refused too is reported, and the next run sends it" {
  with_worker(() => {
    tell_ann()
    Peers.statuses["ann"] = 403
    ended = run_command(run, input: long_cancellation())
    expect ended.exit_code == 1 and ended.stderr.contains("notices refused: 1")
    expect ended.stderr.contains(`notice (short) to "ann@example.com" was refused`)

    Peers.statuses.clear()
    expect run_command(run).exit_code == 1
    expect delivered()[1..] == ["ann T-1 v2 short cancellation"]
  })
}

test "whatever fails, a long cancellation is delivered once short and once whole" {
  with_worker(() => {
    tell_ann()
    _ = simulate(() => run_command(run, input: long_cancellation()))
    if each(false, true) {
      expect run_command(run, input: long_cancellation()).exit_code == 1
      expect delivered()[1..] == ["ann T-1 v2 short cancellation"]
    }

    // Late calls arrive first, as the service may not deliver a try whose repeat it has refused.
    wait(1m)
    Peers.limits_size = false
    expect run_command(run, input: long_cancellation()).exit_code == 0
    expect delivered().last() == "ann T-1 v2 cancellation"
  })
}

// One run of the worker, which may get the next version, and what the service refuses meanwhile.
data Stage { edition: Edition?, takes_any_size: Bool, blocked: Person? }

type Stages = List<Stage> where it.size <= 6

// The model of one supplier. `told` is the edition of the last letter that they were delivered.
data Reader { told: Edition?, was_refused: Bool = false }

// Returns the letter that they should get in this run: "full", or a short one's kind.
fn Reader.hear(edit self, latest: Edition, takes_any_size: Bool, is_blocked: Bool) -> Text? {
  is_news = if @told is some(told) { told != latest } else { latest.status is :open }
  if not (is_news or @was_refused) { return none }

  // The title is in every subject, and the description only if it's needed.
  needs_description = @was_refused or @told?.long_field != :description
  is_long = latest.long_field == :title or (latest.long_field == :description and needs_description)
  @was_refused = is_blocked or (is_long and not takes_any_size)
  if is_blocked { return none }

  earlier = @told
  if not @was_refused {
    @told = latest
    return "full"
  }

  told = try earlier
  if told.status == latest.status and told.is_postponed == latest.is_postponed { return none }
  @told = latest
  if told.status == latest.status { return "deadline_change" }
  if latest.status is :canceled { "cancellation" } else { "reopening" }
}

test "whatever is refused, just those whom a plain model names get a full or a short letter" (
  stages: Stages,
) {
  with_worker(() => {
    var latest = Edition { status: :open, is_postponed: false, has_value: false, long_field: none }
    var version = 1, input = builders("ann bo") + tender_line(latest.tender(1))
    var readers = Map.of(Person.all, person => (person, Reader { told: none }))
    first = Stage { edition: none, takes_any_size: false, blocked: :bo }
    for stage in [first] + stages {
      if stage.edition is some(edition) {
        latest = edition
        version += 1
        input = tender_line(edition.tender(version))
      }

      Peers.limits_size = not stage.takes_any_size
      Peers.statuses.clear()
      if stage.blocked is some(person) { Peers.statuses[person.name] = 403 }

      var expected = List<Text>()
      for person in Person.all {
        form = readers[person].hear(latest, stage.takes_any_size, stage.blocked == person)
        if form is some(name) { expected.push("{person.name} {version} {name}") }
      }

      earlier = Peers.delivered.size
      ended = run_command(run, input: replace(edit input, ""))
      expect (ended.exit_code == 1) == readers.any((_, reader) => reader.was_refused)
      expect ended.exit_code <= 1
      letters = Peers.delivered[earlier..].map(mail => {
        "{mail.to} {mail.version} {if mail.is_short() { mail.kind } else { "full" }}"
      })

      expect letters.sorted() == expected
    }
  })
}
