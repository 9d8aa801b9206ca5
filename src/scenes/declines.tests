// Suppliers who decline a tender.
import server/scenarios { CommandResult, Peers, becomes_true, run_command, start_command, wait }
import ../samples { bridge, day, decline_line, request_line, tender_line }
import ../tender { Tender }
import ./fake_mail { FakeMail }
import ./helpers {
  builders, cancellation, delivered, long_cancellation, run, tell_ann, tenders_closing, with_worker,
}

with scenarios, Peers = FakeMail {}

test "someone who was told and then declines isn't sent a new description or value" {
  with_worker(() => {
    expect run_command(run, input: builders("ann bo") + tender_line(bridge())).exit_code == 0
    second = Tender { ..bridge(), version: 2, description: "Includes drains" }
    expect run_command(run, input: decline_line("ann", "T-1") + tender_line(second))
      == CommandResult {
        stdout: "\"T-1\" version 2: saved, with 1 matching\n"
          + "\"T-1\" version 2: amendment notice to \"bo@example.com\" sent\n",
      }

    third = Tender { ..second, version: 3, value: 7 }
    expect run_command(run, input: tender_line(third)).exit_code == 0
    expect delivered()
      == ["ann T-1 v1 whole", "bo T-1 v1 whole", "bo T-1 v2 amendment", "bo T-1 v3 amendment"]
  })
}

test "a decline drops a first letter that's waiting, and no request or resent feed brings it back" {
  with_worker(() => {
    slow = "{run} --rate 1"
    first = builders("ann bo") + tenders_closing([30, 30]) + decline_line("ann", "T-1")
    expect run_command(slow, input: first).exit_code == 0
    expect delivered().sorted() == ["ann T-2 v1 whole", "bo T-1 v1 whole", "bo T-2 v1 whole"]
    expect run_command(slow, input: request_line("C-1", "ann"))
      == CommandResult { stdout: "catch-up \"C-1\": saved, with 0 to send\n" }
    expect run_command(slow, input: first + request_line("C-1", "ann")).exit_code == 0
    expect Peers.call_times.size == 3
  })
}

test "someone who was told and then declines still gets a new deadline and the cancellation" {
  with_worker(() => {
    moved = Tender { ..bridge(), version: 3, value: 7, deadline: day(40) }
    for input in [
      builders("ann") + tender_line(bridge()),
      decline_line("ann", "T-1") + tender_line(Tender { ..bridge(), version: 2, value: 7 }),
      tender_line(moved),
      tender_line(Tender { ..moved, version: 4, status: :canceled }),
      tender_line(Tender { ..moved, version: 5 }),
    ] {
      expect run_command(run, input: input).exit_code == 0
    }

    expect delivered()
      == ["ann T-1 v1 whole", "ann T-1 v3 deadline_change", "ann T-1 v4 cancellation"]
    expect Peers.delivered[1].text.contains("since version 1")
      and Peers.delivered[1].text.contains("Value: 7.00")
      and Peers.delivered[1].text.contains("You declined it")
  })
}

test "a decline from before the tender and the interest is kept, and uses up none of a limit" {
  with_worker(() => {
    _ = run_command(run)  // This reports that it has made a journal.
    expect run_command(run, input: decline_line("ann", "T-1")) == CommandResult {}
    ended = run_command(
      run,
      input: tenders_closing([10, 20, 30]) + builders("ann") + request_line("C-1", limit: 1),
    )
    expect ended.exit_code == 0 and delivered() == ["ann T-2 v1 whole"]
  })
}

test "a letter that's being retried is finished after a decline, even by the next run" {
  with_worker(() => {
    Peers.statuses["ann"] = 500
    worker = start_command(run)
    worker.type_text(builders("ann") + tender_line(bridge()))
    expect becomes_true(1m, () => Peers.call_times.size == 1)
    worker.type_text(
      decline_line("ann", "T-1") + tender_line(Tender { ..bridge(), version: 2, value: 7 })
    )
    wait(10s)
    worker.signal(:kill)
    expect worker.wait_for_exit(1s) is not none

    Peers.statuses.clear()
    expect run_command(run).exit_code == 0 and delivered() == ["ann T-1 v1 whole"]
  })
}

test "a decline drops an update that's waiting, unless it has a new deadline or a cancellation" {
  (update, expected) = each(
    (tender_line(Tender { ..bridge(), version: 2, title: "Paint" }), ""),
    (
      tender_line(Tender { ..bridge(), version: 2, deadline: day(40) }),
      "ann T-1 v2 deadline_change",
    ),
    (cancellation(2), "ann T-1 v2 cancellation"),
  )

  with_worker(() => {
    tell_ann()
    expect run_command(run, input: update + decline_line("ann", "T-1")).exit_code == 0
    expect delivered()[1..].join(", ") == expected
  })
}

test "a refused first letter counts in its run, and isn't tried again after a decline" {
  with_worker(() => {
    Peers.statuses["ann"] = 403
    worker = start_command("{run} --rate 1 --per 10s")
    worker.type_text(builders("ann bo") + tender_line(bridge()))
    wait(15s)
    worker.type_text(decline_line("ann", "T-1"))
    worker.close_input()
    expect worker.wait_for_exit(1m) == 1 and worker.stderr().contains("notices refused: 1")

    Peers.statuses.clear()
    expect run_command(run, input: cancellation(2)).exit_code == 0
    expect delivered() == ["bo T-1 v1 whole", "bo T-1 v2 cancellation"]
  })
}

test "after a decline, a cancellation that's too long is sent short, and that's all" {
  with_worker(() => {
    tell_ann()
    ended = run_command(run, input: decline_line("ann", "T-1") + long_cancellation())
    expect ended.exit_code == 1 and ended.stderr.contains("notices refused: 1")

    Peers.limits_size = false
    expect run_command(run).exit_code == 0
    expect delivered()[1..] == ["ann T-1 v2 short cancellation"]
  })
}

test "whatever fails, a decline is saved by the next receipt or the end of the run" {
  with_worker(() => {
    more = each("", tender_line(Tender { ..bridge(), id: "T-2" }))
    ended = simulate(() => run_command(run, input: decline_line("ann", "T-1") + more))
    expect run_command(run, input: builders("ann bo") + tender_line(bridge())).exit_code == 0
    if ended.exit_code == 0 or ended.stdout.contains("saved") {
      expect delivered() == ["bo T-1 v1 whole"]
    }
  })
}

test "whatever fails around a decline, it costs nobody another letter when the feed is sent again" {
  with_worker(() => {
    expect run_command(run, input: builders("ann") + tender_line(bridge())).exit_code == 0
    feed = decline_line("ann", "T-1")
      + decline_line("bo", "T-1")
      + builders("bo cy")
      + tender_line(Tender { ..bridge(), version: 2, deadline: day(40) })
      + tender_line(Tender { ..bridge(), id: "T-2" })
    _ = simulate(() => run_command(run, input: feed))
    expect run_command(run, input: feed).exit_code == 0
    expect delivered().sorted() == [
      "ann T-1 v1 whole",
      "ann T-1 v2 deadline_change",
      "ann T-2 v1 whole",
      "bo T-2 v1 whole",
      "cy T-1 v2 whole",
      "cy T-2 v1 whole",
    ]
  })
}
