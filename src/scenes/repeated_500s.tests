// When a letter's 500s count as a refusal.
import server/scenarios { Peers, becomes_true, run_command, start_command, wait }
import ../samples { bridge, tender_line }
import ../tender { Tender }
import ./fake_mail { FakeMail, deliveries }
import ./helpers {
  Edition, cancellation, delivered, long_cancellation, long_text, run, seconds_of_tries, tell_ann,
  with_worker,
}

with scenarios, Peers = FakeMail {}

fn long_amendment() -> Text {
  tender_line(Tender { ..bridge(), version: 2, description: long_text() })
}

test "a long letter that always gets 500 gives way to the cancellation that follows it" {
  with_worker(() => {
    tell_ann()
    Peers.size_status = 500
    worker = start_command(run)
    worker.type_text(long_amendment())
    expect becomes_true(1s, () => Peers.tried.size == 2)
    worker.type_text(tender_line(Tender {
      ..bridge(),
      version: 3,
      status: :canceled,
      description: "",
    }))

    worker.close_input()
    expect worker.wait_for_exit(1m) == 0
    expect Peers.tried.map(mail => mail.version) == [1, 2, 2, 2, 2, 2, 3]
    expect delivered()[1..] == ["ann T-1 v3 cancellation"]
    expect Peers.delivered[1].text.contains("Title: Repaint the bridge")
  })
}

test "a long cancellation is sent short after five 500s" {
  with_worker(() => {
    tell_ann()
    Peers.size_status = 500
    ended = run_command(run, input: long_cancellation())
    expect ended.exit_code == 1 and ended.stderr.contains("notices refused: 1")
    expect delivered()[1..] == ["ann T-1 v2 short cancellation"] and seconds_of_tries(2).size == 5
  })
}

test "once its short letter is delivered, a letter that always gets 500 keeps its run from ending" {
  with_worker(() => {
    tell_ann()
    Peers.size_status = 500
    expect run_command(run, input: long_cancellation()).exit_code == 1
    expect delivered()[1..] == ["ann T-1 v2 short cancellation"] and seconds_of_tries(2).size == 5

    earlier = Peers.tried.size
    worker = start_command(run)
    worker.close_input()
    expect worker.wait_for_exit(1m) is none
    expect deliveries(Peers.tried[earlier..]) == List.filled(6, "ann T-1 v2 cancellation")

    Peers.limits_size = false
    expect worker.wait_for_exit(1m) == 0 and delivered()[2..] == ["ann T-1 v2 cancellation"]
    expect Peers.delivered[2].text.contains("Title: Repaint the bridge")
  })
}

test "a failing letter is still retried if it holds back no status or deadline, or may yet arrive" {
  (status, input) = each(
    (500, long_amendment()),
    (500, tender_line(Tender { ..bridge(), id: "T-2", version: 2, title: long_text() })),
    (502, long_cancellation()),
    (0, long_cancellation()),
  )

  with_worker(() => {
    tell_ann()
    Peers.size_status = status
    worker = start_command(run)
    worker.type_text(input)
    worker.close_input()
    expect worker.wait_for_exit(10m) is none and not worker.stderr().contains("refused")
    expect seconds_of_tries(2).size >= 10 and Peers.delivered.size == 1
    Peers.limits_size = false
    expect worker.wait_for_exit(10m) == 0 and Peers.delivered.size == 2
  })
}

test "only a letter's own 500s in a row, and in one run, make a refusal" {
  break_in_row: Int? = each(some(0), some(502), some(503), none)  // None is a restart.
  with_worker(() => {
    tell_ann()
    Peers.size_status = 500
    var worker = start_command(run)
    worker.type_text(long_cancellation())
    expect becomes_true(1m, () => seconds_of_tries(2).size == 4)
    if break_in_row is some(status) {
      Peers.size_status = status
      expect becomes_true(1m, () => seconds_of_tries(2).size == 5)
      Peers.size_status = 500
    } else {
      worker.signal(:kill)
      expect worker.wait_for_exit(1s) is not none
      worker = start_command(run)
    }

    earlier = seconds_of_tries(2).size
    worker.close_input()
    expect worker.wait_for_exit(20m) == 1 and seconds_of_tries(2).size == earlier + 5
  })
}

test "a short letter is never refused by 500s" {
  with_worker(() => {
    tell_ann()
    Peers.statuses["ann"] = 500
    worker = start_command(run)
    worker.type_text(cancellation(2))
    worker.close_input()
    expect worker.wait_for_exit(10m) is none and seconds_of_tries(2).size == 5
    Peers.statuses.clear()
    expect worker.wait_for_exit(10m) == 1 and delivered()[1..] == ["ann T-1 v2 short cancellation"]
  })
}

test "a letter that has had many 500s is refused at its next, once it holds back a cancellation" {
  with_worker(() => {
    tell_ann()
    Peers.size_status = 500
    worker = start_command(run)
    worker.type_text(long_amendment())
    expect becomes_true(10m, () => seconds_of_tries(2).size == 8)
    worker.type_text(cancellation(3))
    worker.close_input()
    expect worker.wait_for_exit(5m) == 0 and seconds_of_tries(2).size == 9
    expect delivered()[1..] == ["ann T-1 v3 cancellation"]
  })
}

// The next version, how long it stands, and whether the worker is then killed and started again.
data Revision { edition: Edition, seconds: u8, is_restarted: Bool }

type Revisions = List<Revision> where it.size <= 4

test "though long letters never get through, whoever was told gets the status and the deadline" (
  revisions: Revisions,
  is_refused_by_500: Bool,
) {
  with_worker(() => {
    tell_ann()
    Peers.size_status = if is_refused_by_500 { 500 } else { 413 }
    var versions: List<Tender> = [bridge()], worker = start_command(run)
    for revision in revisions {
      versions.push(revision.edition.tender(versions.size + 1))
      worker.type_text(tender_line(versions[versions.size - 1]))
      wait(1s * Int(revision.seconds) + 50ms)
      if revision.is_restarted {
        worker.signal(:kill)
        expect worker.wait_for_exit(1s) is not none
        worker = start_command(run)
      }
    }

    wait(6m)
    told = versions[Peers.delivered[Peers.delivered.size - 1].version - 1]
    latest = versions[versions.size - 1]
    expect told.status == latest.status and told.deadline == latest.deadline
  })
}
