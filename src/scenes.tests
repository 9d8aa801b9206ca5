// These tests run the whole worker on a simulated machine, against a fake mail service.
import server/scenarios {
  CommandResult, Peers, peer_address, run_command, set_peer, start_command, wait,
}
import ./fake_mail { FakeMail, deliveries }
import ./main
import ./samples { bridge, codes, day, interest_line, removal_line, tender_line }
import ./tender { Tender }

with scenarios, Peers = FakeMail {}

const run = "run --data data"

fn with_worker(story: fn()) {
  settings: [Str] = ["MAIL_URL={peer_address("mail")}", "MAIL_TOKEN=secret"]
  scenarios.run(main.main, autostart: false, settings: settings, story)
}

fn builders(names: Str) -> Text {
  names.words().map(name => interest_line(name, "works")).join("")
}

fn delivered() -> List<Text> { deliveries(Peers.delivered) }

fn cancellation(version: tender.Version) -> Text {
  tender_line(Tender { ..bridge(), version, status: :canceled })
}

test "a tender is followed from its first notice to its cancellation, across runs" {
  with_worker(() => {
    first = builders("ann") + interest_line("bo", "it") + tender_line(bridge())
    started = run_command(run, input: first)
    expect started.exit_code == 0
      and started.stdout.lines() == [
        `"T-1" version 1: saved, with 1 matching`,
        `"T-1" version 1: whole notice to "ann@example.com" sent`,
      ]

    moved = Tender { ..bridge(), version: 2, categories: codes("it"), deadline: day(40) }
    expect run_command(run, input: tender_line(moved)).exit_code == 0
    expect Peers.delivered[1].text.contains("no longer matches")

    last = removal_line("bo", "it") + tender_line(Tender { ..moved, version: 3, status: :canceled })
    expect run_command(run, input: last).exit_code == 0
    expect delivered() == [
      "ann T-1 v1 whole",
      "ann T-1 v2 deadline_change",
      "bo T-1 v2 whole",
      "ann T-1 v3 cancellation",
      "bo T-1 v3 cancellation",
    ]
  })
}

test "repeated, late and conflicting versions send nothing" {
  with_worker(() => {
    second = Tender { ..bridge(), version: 2 }
    _ = run_command(run, input: builders("ann") + tender_line(second))
    again = tender_line(second) + tender_line(bridge()) + cancellation(2)
    expect run_command(run, input: again) == CommandResult {
      exit_code: 1,
      stdout: "\"T-1\" version 2: skipped, as it's already saved\n"
        + "\"T-1\" version 1: skipped, as a later version is saved\n"
        + "\"T-1\" version 2: rejected, as that version is saved with other terms\n",
      stderr: "tenders: lines rejected: 1, notices refused: 0\n",
    }

    expect delivered() == ["ann T-1 v2 whole"]
  })
}

test "calls are paced, and a near deadline overtakes notices that are waiting" {
  with_worker(() => {
    worker = start_command("{run} --rate 1 --per 10s")
    worker.type_text(builders("ann bo cy") + tender_line(bridge()))
    wait(20s)
    worker.type_text(tender_line(Tender { ..bridge(), id: "T-2", deadline: day(2) }))
    worker.close_input()
    expect worker.wait_for_exit(50s) == 0

    order = Peers.delivered.map(mail => "{mail.tender}:{mail.to}").join(" ")
    expect order == "T-1:ann T-2:bo T-2:cy T-2:ann T-1:bo T-1:cy"
    times = Peers.call_times
    for at in 1..times.size { expect times[at] - times[at - 1] >= 10s }
  })
}

test "slow calls overlap, up to the number of senders" {
  with_worker(() => {
    Peers.delay_ms = 10_000
    worker = start_command("{run} --senders 3")
    worker.type_text(builders("a b c d e") + tender_line(bridge()))
    wait(5s)
    expect Peers.delivered.size == 3

    // The feed is still read meanwhile, so the other two are spared a tender that's canceled.
    worker.type_text(cancellation(2))
    worker.close_input()
    expect worker.wait_for_exit(20s) == 0
    expect Peers.delivered.map(mail => mail.to).sorted() == ["a", "a", "b", "b", "c", "c"]
  })
}

test "who hears first goes on rotating after a restart" {
  with_worker(() => {
    for id in ["A", "B", "C"] {
      input = builders("ann bo cy") + tender_line(Tender { ..bridge(), id })
      expect run_command(run, input: input).exit_code == 0
    }

    expect Peers.delivered.map(mail => mail.to).join(" ") == "ann bo cy bo cy ann cy ann bo"
  })
}

test "after SIGTERM, calls under way end, and the next run sends the rest" {
  with_worker(() => {
    Peers.delay_ms = 3000
    worker = start_command("{run} --senders 2")
    worker.type_text(builders("a b c d e") + tender_line(bridge()))
    wait(1s)
    worker.signal(:term)
    expect worker.wait_for_exit(5s) == 143 and Peers.delivered.size == 2

    expect run_command(run).exit_code == 0
    expect Peers.delivered.size == 5 and Peers.call_times.size == 5
  })
}

test "a second worker is kept out of the folder" {
  with_worker(() => {
    first = start_command(run)
    wait(1s)
    expect run_command(run, input: builders("ann") + tender_line(bridge())).exit_code == 3
    first.signal(:int)
    expect first.wait_for_exit(1s) == 130 and Peers.call_times.is_empty()
  })
}
