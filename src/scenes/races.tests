// The feed races with a flaky service's late and lost replies.
import server/scenarios { HostProcess, Peers, becomes_true, set_peer, start_command, wait }
import ../samples { bridge, day, decline_line, request_line, tender_line }
import ../tender { Tender }
import ./fake_mail { FakeMail, Mail }
import ./helpers { builders, cancellation, run, tenders_closing, with_worker }

with scenarios, Peers = FakeMail {}

// Gives the worker its first lines, and once a letter is out, lets `go_on` give it the rest. The
// service recovers some time after the feed has ended.
fn race(first_lines: Str, go_on: fn(HostProcess)) {
  set_peer("mail", :flaky(40))
  simulate(only: [], () => {
    worker = start_command(run)
    worker.type_text(first_lines)
    expect becomes_true(10m, () => Peers.delivered.size > 0)
    go_on(worker)
    worker.close_input()
    wait(40s)
    set_peer("mail", :ok)
    expect worker.wait_for_exit(10m) == 0
  })

  wait(30s)  // Any late calls arrive.
}

fn letters_of(tender: Str) -> List<Mail> { Peers.delivered.filter(mail => mail.tender == tender) }

// Checks that whoever was told of the tender was last sent its cancellation.
fn expect_canceled(tender: Str) {
  letters = letters_of(tender)
  for mail in letters {
    expect letters.last_where(other => other.to == mail.to)?.kind == "cancellation"
  }
}

fn new_deadline(version: tender.Version) -> Text {
  tender_line(Tender { ..bridge(), version, deadline: day(u8(version)) })
}

test "amendments race with a flaky service's late and lost replies" {
  with_worker(() => {
    race(builders("ann bo cy") + tender_line(bridge()), worker => {
      for version in 2..=3 {
        worker.type_text(new_deadline(version))
        wait(250ms)
      }

      worker.type_text(cancellation(4))
    })

    expect_canceled("T-1")
    expect Peers.delivered.size >= 2 and letters_of("T-1") == Peers.delivered
  })
}

test "requests and amendments race with a flaky service's late and lost replies" {
  with_worker(() => {
    race(
      tenders_closing([10, 20]) + builders("ann bo cy") + request_line("C-0", limit: 1),
      worker => {
        for version in 2..=3 {
          worker.type_text(request_line("C-{version}"))
          worker.type_text(new_deadline(version))
          wait(250ms)
        }

        worker.type_text(cancellation(4) + request_line("C-4"))
      },
    )

    expect_canceled("T-1")
    expect letters_of("T-2").map(mail => mail.to).sorted() == ["ann", "bo", "cy"]
  })
}

test "declines race with a flaky service's late and lost replies" {
  with_worker(() => {
    race(builders("ann bo cy di") + tenders_closing([10, 20]), worker => {
      for at, name in ["cy", "ann", "bo"] {
        retitled = Tender { ..bridge(), version: at + 2, title: "Paint {at}", deadline: day(10) }
        worker.type_text(decline_line(name, "T-1"))
        worker.type_text(tender_line(retitled))
        wait(100ms)
      }

      worker.type_text(cancellation(5))
    })

    expect_canceled("T-1")
    expect not letters_of("T-1").any(mail => mail.to == "cy" and mail.kind == "amendment")
    expect letters_of("T-2").map(mail => mail.to).sorted() == ["ann", "bo", "cy", "di"]
  })
}
