// Signals, kills and failing disks, and what the next run makes of them.
import server/scenarios { Peers, run_command, set_disk_fault, set_peer, start_command, wait }
import ../samples { bridge, day, tender_line }
import ../tender { Tender }
import ./fake_mail { FakeMail, was_refused_by_500s }
import ./helpers { builders, cancellation, delivered, expect_cancellations, run, with_worker }

with scenarios, Peers = FakeMail {}

// What Ann should have been delivered of a new deadline. After five 500s her notice counts as
// refused, whether or not the service took it, and a short letter and the whole follow.
fn new_deadline_for_ann() -> List<Text> {
  notice: List<Text> = ["ann T-1 v2 deadline_change"]
  if not was_refused_by_500s("ann", "T-1") { return notice }
  notice.filter(line => delivered().has(line))
    + ["ann T-1 v2 short deadline_change", "ann T-1 v2 whole"]
}

test "after SIGTERM, calls under way end, and the next run sends the rest" {
  with_worker(() => {
    Peers.delay_ms = 3000
    worker = start_command("{run} --senders 2")
    worker.type_text(builders("a b c d e") + tender_line(bridge()))
    wait(1s)
    worker.signal(:term)
    expect worker.wait_for_exit(5s) == 143 and Peers.delivered.size == 2

    expect run_command(run).exit_code == 0
    expect Peers.delivered.size == 5 and Peers.call_times.size == 5
  })
}

test "a second worker is kept out of the folder" {
  with_worker(() => {
    first = start_command(run)
    wait(1s)
    expect run_command(run, input: builders("ann") + tender_line(bridge())).exit_code == 3
    first.signal(:int)
    expect first.wait_for_exit(1s) == 130 and Peers.call_times.is_empty()
  })
}

test "a wrong token stops the worker, though its feed is open, and loses nothing" {
  with_worker(() => {
    set_peer("mail", :status(401))
    worker = start_command(run)
    worker.type_text(builders("ann bo") + tender_line(bridge()))
    expect worker.wait_for_exit(1s) == 3
      and worker.stderr().contains("check MAIL_URL and MAIL_TOKEN")

    set_peer("mail", :ok)
    expect run_command(run).exit_code == 0 and Peers.delivered.size == 2
  })
}

test "with a full disk, there's no receipt and no letter" {
  with_worker(() => {
    _ = run_command(run, input: builders("ann"))
    set_disk_fault(:full)
    ended = run_command(run, input: tender_line(bridge()))
    expect ended.exit_code == 3 and ended.stdout == "" and Peers.call_times.is_empty()
  })
}

test "whatever fails in a first notice, whoever got it also gets the cancellation" {
  with_worker(() => {
    first = builders("ann bo") + tender_line(bridge())
    _ = simulate(() => run_command(run, input: first))
    told = Peers.delivered.map(mail => mail.to).join(" ")
    expect run_command(run, input: cancellation(2)).exit_code == 0
    expect_cancellations(told)
  })
}

test "whatever fails in an amendment, sending the feed again tells everyone once" {
  with_worker(() => {
    first = builders("ann") + tender_line(bridge())
    _ = run_command(run, input: first)
    feed =
      first + builders("bo") + tender_line(Tender { ..bridge(), version: 2, deadline: day(40) })
    _ = simulate(() => run_command(run, input: feed))
    expect run_command(run, input: feed).exit_code == 0
    expect delivered().sorted()
      == ["ann T-1 v1 whole"] + new_deadline_for_ann() + ["bo T-1 v2 whole"]
  })
}

test "whatever fails, a tender that got a receipt needn't be sent again" {
  with_worker(() => {
    ended = simulate(() => run_command(run, input: builders("ann") + tender_line(bridge())))
    expect run_command(run).exit_code == 0
    if ended.stdout.contains("saved") { expect delivered() == ["ann T-1 v1 whole"] }
  })
}
