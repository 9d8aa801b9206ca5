// Letters that are refused, and when they're tried again.
import server/scenarios { Peers, becomes_true, run_command, start_command, wait }
import ../samples { bridge, decline_line, tender_line }
import ../tender { Tender }
import ./fake_mail { FakeMail }
import ./helpers {
  Edition, Person, addressees, builders, cancellation, delivered, long_cancellation, numbered, run,
  seconds_of_tries, tell_ann, with_worker,
}

with scenarios, Peers = FakeMail {}

test "a refused letter is reported, and the next run tries it again" {
  with_worker(() => {
    Peers.statuses["ann"] = 422
    ended = run_command(run, input: builders("ann bo") + tender_line(bridge()))
    expect ended.exit_code == 1 and ended.stderr.contains("notices refused: 1")
    expect delivered() == ["bo T-1 v1 whole"] and Peers.call_times.size == 2

    Peers.statuses.clear()
    expect run_command(run).exit_code == 0
    expect delivered() == ["bo T-1 v1 whole", "ann T-1 v1 whole"]
  })
}

test "one blocked address doesn't stop the others' mail" {
  with_worker(() => {
    Peers.statuses["ann"] = 403
    ended = run_command(run, input: builders("ann bo cy") + tender_line(bridge()))
    expect ended.exit_code == 1 and ended.stderr.contains("notices refused: 1")
    expect ended.stderr.contains(`notice to "ann@example.com" was refused`)
    expect delivered() == ["bo T-1 v1 whole", "cy T-1 v1 whole"]

    Peers.statuses.clear()
    expect run_command(run).exit_code == 0
    expect delivered()[2..] == ["ann T-1 v1 whole"]
  })
}

test "on a live feed, what was refused for a moment is sent a minute later" {
  with_worker(() => {
    worker = start_command(run)
    worker.type_text(builders("ann") + tender_line(bridge()))
    wait(1s)
    Peers.statuses["ann"] = 403
    worker.type_text(cancellation(2) + tender_line(Tender { ..bridge(), id: "T-2" }))
    wait(2s)
    Peers.statuses.clear()

    if each(true, false) {
      wait(88s)
      expect delivered()[1..] == ["ann T-1 v2 cancellation", "ann T-2 v1 whole"]
      expect Peers.delivered[1].text.contains("Title: Repaint the bridge")
      worker.close_input()
      expect worker.wait_for_exit(1s) == 0 and Peers.delivered.size == 3
    } else {
      worker.close_input()
      expect worker.wait_for_exit(1s) == 1 and Peers.delivered.size == 1
    }
  })
}

test "a letter that stays too long is tried half as often each time, and sent short only once" {
  with_worker(() => {
    tell_ann()
    worker = start_command(run)
    worker.type_text(long_cancellation())
    wait(5m)
    expect seconds_of_tries(2) == [0, 60, 180]
    wait(1h)
    expect seconds_of_tries(2) == [0, 60, 180, 420, 900, 1860, 3780]
    expect delivered()[1..] == ["ann T-1 v2 short cancellation"] and Peers.tried.size == 9
  })
}

test "the wait after a refusal starts afresh with each version" {
  with_worker(() => {
    Peers.statuses["ann"] = 403
    worker = start_command(run)
    worker.type_text(builders("ann") + tender_line(bridge()))
    wait(each(30s, 150s))
    worker.type_text(tender_line(Tender { ..bridge(), version: 2, value: 7 }))
    wait(5m)
    expect seconds_of_tries(2) == [0, 60, 180]
  })
}

test "refused letters that are due again don't keep a run going once its feed has ended" {
  with_worker(() => {
    names = numbered("s", 20)
    for name in names.words() { Peers.statuses[name] = 403 }
    worker = start_command("{run} --rate 1 --per 10s")
    worker.type_text(builders(names) + tender_line(bridge()))
    wait(20m)
    expect Set.of(addressees()).size == 20
    worker.close_input()
    expect worker.wait_for_exit(1s) == 1 and worker.stderr().contains("notices refused: 20")
  })
}

test "a refused letter isn't tried again after a decline, or once the feed has ended" {
  with_worker(() => {
    Peers.statuses["ann"] = 403
    Peers.failures["bo"] = 8
    worker = start_command(run)
    worker.type_text(builders("ann bo") + tender_line(bridge()))
    wait(1s)
    if each(false, true) {
      worker.type_text(decline_line("ann", "T-1"))
    } else {
      worker.close_input()
    }

    expect becomes_true(10m, () => delivered() == ["bo T-1 v1 whole"])
    expect addressees().count(name => name == "ann") == 1
  })
}

test "whatever fails as a refused cancellation is tried again, it's delivered once" {
  with_worker(() => {
    tell_ann()
    Peers.statuses["ann"] = 403
    worker = start_command(run)
    worker.type_text(cancellation(2))
    wait(2s)

    // The faults come after the refusals, as the service may not refuse what it will yet deliver.
    Peers.statuses.clear()
    simulate(() => wait(70s))
    worker.signal(:kill)
    expect worker.wait_for_exit(1s) is not none

    expect run_command(run).exit_code == 0
    expect delivered() == ["ann T-1 v1 whole", "ann T-1 v2 cancellation"]
  })
}

table Answer | status: Int {
  bad        | 400
  forbidden  | 403
  too_large  | 413
  unreadable | 422
  busy       | 429
  broken     | 500
  no_gateway | 502
  away       | 503
}

// A while in which the service gives these answers, and which may begin with the next version.
data Spell { edition: Edition?, answers: Map<Person, Answer>, limits_size: Bool, seconds: u8 }

type Spells = List<Spell> where it.size <= 5

test "whatever the service did for a while, everyone is brought up to date without a restart" (
  spells: Spells,
) {
  with_worker(() => {
    first = Edition { status: :open, is_postponed: false, has_value: false, long_field: none }
    var versions: List<Tender> = [first.tender(1)], length = 0s
    worker = start_command(run)
    worker.type_text(builders("ann bo") + tender_line(versions[0]))
    wait(1s)
    for spell in spells {
      Peers.limits_size = spell.limits_size
      Peers.statuses.clear()
      for person, answer in spell.answers { Peers.statuses[person.name] = answer.status }
      if spell.edition is some(edition) {
        versions.push(edition.tender(versions.size + 1))
        worker.type_text(tender_line(versions[versions.size - 1]))
      }

      wait(1s * Int(spell.seconds))
      length += 1s * Int(spell.seconds)
    }

    // No wait is much longer than the trouble that led to it.
    Peers.limits_size = false
    Peers.statuses.clear()
    wait(length + 2m)
    for person in Person.all {
      last = Peers.delivered.last_where(mail => mail.to == person.name) else panic("they were told")
      expect not last.is_short()
      expect versions[last.version - 1].has_same_terms(versions[versions.size - 1])
    }

    worker.close_input()
    expect worker.wait_for_exit(1s) == 0
  })
}
