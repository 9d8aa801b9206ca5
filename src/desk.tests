import system { FakeDisk }
import server/wal
import ./interest { Interest }
import ./samples { bridge, day, supplier }
import ./tender { Status, Tender }

with Fs, Disk, FileInfo, FileControl = FakeDisk.new()

type Person = ann | bo | cy
type Lot = one | two
type Small = u8 where 1 <= it <= 4
type Ending = delivered | refused | lost

// Versions come in any order, so some are late, repeated or conflicting.
data Edition { lot: Lot, version: Small, status: Status, deadline: Small, people: Set<Person> }

// A request from some people, who are interested in everything.
data Asking { people: Set<Person>, limit: Small }

// A version, a decline and a request arrive, a call starts, and one of the calls that are under way
// may end.
data Round {
  edition: Edition?,
  decline: (Person, Lot)?,
  asking: Asking?,
  which_call: u8,
  ending: Ending?,
}

type Rounds = List<Round> where it.size <= 12

fn Edition.matched(self) -> Matched {
  tender = Tender {
    ..bridge(),
    id: @lot.name,
    version: Int(@version),
    status: @status,
    deadline: day(@deadline),
  }

  Matched { tender, suppliers: @people.map(person => supplier(person.name)) }
}

fn State.play(edit self, edit calls: List<Job>, round: Round) {
  if round.edition is some(edition) { _ = @publish(edition.matched()) }
  if round.decline is some((person, lot)) {
    @decline(Decline { supplier: supplier(person.name), tender: lot.name })
  }

  if round.asking is some(asking) {
    var index = Index.new()
    for person in asking.people {
      index.save(Interest { supplier: supplier(person.name), name: "all" })
    }

    id = "C-{@outbox.ledger.requests.size}"
    _ = @catch_up(Request { id, limit: Int(asking.limit) }, index)
  }

  @outbox.release_retries(MonotonicTime.distant_future(), Clock.now())
  if round.ending is none { @outbox.recall(MonotonicTime.distant_future(), Clock.now()) }
  if @take_job() is some(job) { calls.push(job) }

  ending = round.ending else return
  if calls.is_empty() { return }
  job = calls.remove(Int(round.which_call) % calls.size)
  match ending {
    :delivered => @finish(job.errand, :delivered)
    :refused => @finish(job.errand, :refused)
    :lost => _ = @retry_later(job.errand, Failure { cause: :other })
  }
}

// Plays one run of the worker. Returns its last ledger, and the calls that had no reply.
fn play_run(rounds: [Round]) -> (Ledger, List<Job>) {
  (log, recovered) = journal.open("data")
  var state = State.new(recovered.ledger, Pace.new(1, 1s, Clock.monotonic()), 20)
  var calls = List<Job>()
  with wal.Wal = take log {
    journal.while_syncing(() => {
      for round in rounds { state.play(edit calls, round) }
      journal.sync()
    })
  }

  expect state.free_senders == 20 - calls.size
  (state.outbox.ledger, calls)
}

test "a restart has the same ledger, and repeats each unanswered letter exactly" (
  first: Rounds,
  second: Rounds,
) {
  for rounds in [first, second] {
    (ledger, unanswered) = play_run(rounds)
    (_, recovered) = journal.open("data")
    expect recovered.ledger == ledger

    // If a letter differed, it would have a new key, and could be delivered twice.
    var outbox = Outbox.new(recovered.ledger, Clock.now()), letters = List<Letter>()
    while outbox.take_next(Clock.now()) is some(errand) {
      letters.push(outbox.begin(errand, outbox.next_notice(errand)))
    }

    expect unanswered.all(job => letters.has(job.letter))
  }
}

test "the time that a request takes doesn't count toward the gap between two calls" {
  (log, recovered) = journal.open("data")
  start = Clock.monotonic()
  var state = State.new(recovered.ledger, Pace.new(1, 1s, start), 1)
  with wal.Wal = take log {
    journal.while_syncing(() => {
      // It seems to have begun 3 s before it ends.
      _ = tasks.sleep(3s)
      Clock.monotonic.answer_next(Clock.monotonic() - 3s)
      _ = state.catch_up(Request { id: "C-1" }, Index.new())
    })
  }

  expect state.pace.next_call == start + 3s + state.pace.gap
}
