// The pace of calls, and the order in which they're made.
import server/scenarios { Peers, becomes_true, move_clock, run_command, start_command, wait }
import ../samples { bridge, day, tender_line }
import ../tender { Tender }
import ./fake_mail { FakeMail }
import ./helpers { builders, cancellation, delivered, run, with_worker }

with scenarios, Peers = FakeMail {}

test "calls are paced, and a near deadline overtakes notices that are waiting" {
  with_worker(() => {
    worker = start_command("{run} --rate 1 --per 10s")
    worker.type_text(builders("ann bo cy") + tender_line(bridge()))
    wait(20s)
    worker.type_text(tender_line(Tender { ..bridge(), id: "T-2", deadline: day(2) }))
    worker.close_input()
    expect worker.wait_for_exit(50s) == 0

    order = Peers.delivered.map(mail => "{mail.tender}:{mail.to}").join(" ")
    expect order == "T-1:ann T-2:bo T-2:cy T-2:ann T-1:bo T-1:cy"
    times = Peers.call_times
    for at in 1..times.size { expect times[at] - times[at - 1] >= 10s }
  })
}

test "retries and restarts count against the rate" {
  with_worker(() => {
    Peers.statuses["ann"] = 500
    for _ in 0..3 {
      worker = start_command("{run} --rate 2 --per 10s")
      worker.type_text(builders("ann bo cy") + tender_line(bridge()))
      calls = Peers.call_times.size
      expect becomes_true(1m, () => Peers.call_times.size >= calls + 3)
      worker.signal(:kill)
      expect worker.wait_for_exit(1s) is not none
    }

    times = Peers.call_times
    for at in 2..times.size { expect times[at] - times[at - 2] > 10s }
    expect delivered().sorted() == ["bo T-1 v1 whole", "cy T-1 v1 whole"]
  })
}

test "a clock that was wrong for a while doesn't hold back a near deadline" {
  with_worker(() => {
    worker = start_command("{run} --rate 1 --per 10s")
    wait(1s)
    move_clock(24h * 5)
    worker.type_text(builders("ann") + tender_line(bridge()))
    worker.type_text(tender_line(Tender { ..bridge(), id: "T-2", deadline: day(2) }))
    wait(1s)
    move_clock(24h * -5)
    worker.close_input()
    expect worker.wait_for_exit(30s) == 0
    expect delivered() == ["ann T-2 v1 whole", "ann T-1 v1 whole"]
  })
}

test "slow calls overlap, up to the number of senders" {
  with_worker(() => {
    Peers.delay_ms = 10_000
    worker = start_command("{run} --senders 3")
    worker.type_text(builders("a b c d e") + tender_line(bridge()))
    wait(5s)
    expect Peers.delivered.size == 3

    // The feed is still read meanwhile, so the other two are spared a tender that's canceled.
    worker.type_text(cancellation(2))
    worker.close_input()
    expect worker.wait_for_exit(20s) == 0
    expect Peers.delivered.map(mail => mail.to).sorted() == ["a", "a", "b", "b", "c", "c"]
  })
}

test "who hears first goes on rotating after a restart" {
  with_worker(() => {
    for id in ["A", "B", "C"] {
      input = builders("ann bo cy") + tender_line(Tender { ..bridge(), id })
      expect run_command(run, input: input).exit_code == 0
    }

    expect Peers.delivered.map(mail => mail.to).join(" ") == "ann bo cy bo cy ann cy ann bo"
  })
}
