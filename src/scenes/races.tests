// The feed races with a flaky service's late and lost replies.
import server/scenarios { Peers, becomes_true, set_peer, start_command, wait }
import ../samples { bridge, day, decline_line, tender_line }
import ../tender { Tender }
import ./fake_mail { FakeMail }
import ./helpers {
  ask, builders, cancellation, expect_cancellations, run, tenders_closing, with_worker,
}

with scenarios, Peers = FakeMail {}

test "amendments race with a flaky service's late and lost replies" {
  with_worker(() => {
    set_peer("mail", :flaky(40))
    simulate(only: [], () => {
      worker = start_command(run)
      worker.type_text(builders("ann bo cy") + tender_line(bridge()))
      expect becomes_true(10m, () => Peers.delivered.size > 0)
      for version in 2..=3 {
        worker.type_text(tender_line(Tender { ..bridge(), version, deadline: day(u8(version)) }))
        wait(250ms)
      }

      worker.type_text(cancellation(4))
      worker.close_input()
      wait(40s)
      set_peer("mail", :ok)
      expect worker.wait_for_exit(10m) == 0
    })

    wait(30s)  // Any late calls arrive.
    expect_cancellations(Peers.delivered.map(mail => mail.to).join(" "))
    expect Peers.delivered.size >= 2
  })
}

test "requests and amendments race with a flaky service's late and lost replies" {
  with_worker(() => {
    set_peer("mail", :flaky(40))
    simulate(only: [], () => {
      worker = start_command(run)
      worker.type_text(tenders_closing([10, 20]) + builders("ann bo cy") + ask("C-0", limit: 1))
      expect becomes_true(10m, () => Peers.delivered.size > 0)
      for version in 2..=3 {
        worker.type_text(ask("C-{version}"))
        worker.type_text(tender_line(Tender { ..bridge(), version, deadline: day(u8(version)) }))
        wait(250ms)
      }

      worker.type_text(cancellation(4) + ask("C-4"))
      worker.close_input()
      wait(40s)
      set_peer("mail", :ok)
      expect worker.wait_for_exit(10m) == 0
    })

    wait(30s)  // Any late calls arrive.
    first = Peers.delivered.filter(mail => mail.tender == "T-1")
    second = Peers.delivered.filter(mail => mail.tender == "T-2")
    for mail in first {
      expect first.last_where(other => other.to == mail.to)?.kind == "cancellation"
    }

    expect second.map(mail => mail.to).sorted() == ["ann", "bo", "cy"]
  })
}

test "declines race with a flaky service's late and lost replies" {
  with_worker(() => {
    set_peer("mail", :flaky(40))
    simulate(only: [], () => {
      worker = start_command(run)
      worker.type_text(builders("ann bo cy di") + tenders_closing([10, 20]))
      expect becomes_true(10m, () => Peers.delivered.size > 0)
      for at, name in ["cy", "ann", "bo"] {
        worker.type_text(decline_line(name, "T-1"))
        worker.type_text(tender_line(Tender {
          ..bridge(),
          version: at + 2,
          title: "Paint {at}",
          deadline: day(10),
        }))

        wait(100ms)
      }

      worker.type_text(cancellation(5))
      worker.close_input()
      wait(40s)
      set_peer("mail", :ok)
      expect worker.wait_for_exit(10m) == 0
    })

    wait(30s)  // Any late calls arrive.
    first = Peers.delivered.filter(mail => mail.tender == "T-1")
    for mail in first {
      expect first.last_where(other => other.to == mail.to)?.kind == "cancellation"
    }

    expect not first.any(mail => mail.to == "cy" and mail.kind == "amendment")
    second = Peers.delivered.filter(mail => mail.tender == "T-2")
    expect second.map(mail => mail.to).sorted() == ["ann", "bo", "cy", "di"]
  })
}
