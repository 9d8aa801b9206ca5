// Letters whose calls fail, and the turns that they leave to the others.
import server/scenarios { Peers, becomes_true, start_command }
import ../samples { bridge, codes, day, interest_line, tender_line }
import ../tender { Tender }
import ./fake_mail { FakeMail }
import ./helpers { Few, addressees, builders, delivered, numbered, run, with_worker }

with scenarios, Peers = FakeMail {}

test "a letter that keeps failing doesn't hold up the others" {
  with_worker(() => {
    Peers.statuses["ann"] = 500
    worker = start_command("{run} --senders 1")
    worker.type_text(builders("ann bo cy") + tender_line(bridge()))
    worker.close_input()
    expect worker.wait_for_exit(5s) is none and Peers.delivered.size == 2
    Peers.statuses.clear()
    expect worker.wait_for_exit(10s) == 0 and Peers.delivered.size == 3
  })
}

test "failing letters don't hold up the others when calls are further apart than any retry delay" {
  with_worker(() => {
    for name in each("ann", "ann bo").words() { Peers.statuses[name] = 500 }
    worker = start_command("{run} --rate 100 --per 24h")
    worker.type_text(builders("ann bo cy di") + tender_line(bridge()))
    worker.close_input()
    expect worker.wait_for_exit(3h) is none and Peers.delivered.size == 4 - Peers.statuses.size
    Peers.statuses.clear()
    expect worker.wait_for_exit(1h) == 0 and Peers.delivered.size == 4
  })
}

test "nine urgent letters that always fail leave a third of the calls to sixty others" {
  with_worker(() => {
    for name in numbered("bad", 9).words() { Peers.statuses[name] = 500 }
    worker = start_command("{run} --rate 1 --senders 1")
    worker.type_text(builders(numbered("bad", 9)) + tender_line(bridge()))
    for name in numbered("good", 60).words() { worker.type_text(interest_line(name, "it")) }
    later = Tender { ..bridge(), id: "T-2", categories: codes("it"), deadline: day(40) }
    worker.type_text(tender_line(later))
    expect becomes_true(2m, () => Peers.call_times.size == 60)
    expect Peers.delivered.size >= 20
  })
}

test "a letter that failed once isn't kept behind one that always fails until all the rest have gone" {
  with_worker(() => {
    Peers.statuses["a"] = 500
    Peers.failures["b"] = 1
    worker = start_command("{run} --rate 100 --per 24h")
    worker.type_text(builders("a b {numbered("s", 30)}") + tender_line(bridge()))
    expect becomes_true(3h, () => delivered().has("b T-1 v1 whole"))
  })
}

test "a letter that failed twice doesn't wait for all the others" {
  with_worker(() => {
    Peers.statuses["a"] = 500
    worker = start_command("{run} --rate 1 --per 10s")
    worker.type_text(builders("a b c d") + tender_line(bridge()))
    worker.close_input()
    expect becomes_true(1m, () => Peers.call_times.size == 2)
    Peers.statuses.clear()
    expect worker.wait_for_exit(1m) == 0
    expect Peers.delivered.map(mail => mail.to) == ["b", "a", "c", "d"]
  })
}

test "no error for one address keeps mail from the others, unless README.md says that it stops" {
  status = each(400..600)
  with_worker(() => {
    Peers.statuses["ann"] = status
    worker = start_command("{run} --senders 1")
    worker.type_text(builders("ann bo cy") + tender_line(bridge()))
    if [401, 404, 405].has(status) {
      expect worker.wait_for_exit(1s) == 3
    } else {
      expect becomes_true(1m, () => delivered() == ["bo T-1 v1 whole", "cy T-1 v1 whole"])
    }
  })
}

table Speed | options: Str {
  brisk     | "--rate 10"
  slow      | "--rate 1"
  sparse    | "--rate 100 --per 24h"
}

// One supplier's letter: how many of its calls fail, and the days until its deadline.
data Trouble { failures: Few, days: Few }

type Troubles = List<Trouble> where it.size <= 8

test "whichever letters fail, a retry that fails is followed by a first try, and all get through" (
  speed: Speed,
  troubles: Troubles,
) {
  with_worker(() => {
    var input = ""
    for at, trouble in troubles {
      Peers.failures["{at}"] = Int(trouble.failures)
      deadline = day(trouble.days + 10)
      input.add(interest_line("{at}", "{at}"))
      input.add(tender_line(Tender { ..bridge(), id: "{at}", categories: codes("{at}"), deadline }))
    }

    worker = start_command("{run} {speed.options} --senders 1")
    worker.type_text(input)
    worker.close_input()
    expect worker.wait_for_exit(24h) == 0 and Peers.delivered.size == troubles.size

    calls = addressees()
    for at, name in calls {
      is_failed_retry = calls[..at].has(name) and calls[at + 1..].has(name)
      if is_failed_retry and Set.of(calls[..at]).size < troubles.size {
        expect not calls[..at].has(calls[at + 1])
      }
    }
  })
}
