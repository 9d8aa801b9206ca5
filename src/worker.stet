// The worker's tasks. One takes in the feed, one starts calls at the allowed pace, and several
// senders wait for the mail service's replies.
import error
import queue
import sockets
import tasks
import unix
import server/wal
import ./desk { Desk, Job }
import ./dossier { Arrival }
import ./feed { Feed }
import ./index { Index }
import ./journal { Recovered }
import ./mail { MailService, Reply }
import ./matching { Change, Matched }
import ./pace { Pace }

pub data Limits { rate: pace.Rate, period: pace.Period, senders: Size }

// What a run couldn't deal with.
pub data Leftovers { rejected_lines: Int, refused_notices: Int }

pub type Ending = finished(Leftovers) | interrupted(unix.SignalKind)

// Calls that are under way get 5 s to end after a signal, and then the journal has to be closed.
const shutdown_grace = 10s

// About how long a sync of the journal takes.
const sync_time = 20ms

// Runs until the feed has ended and every notice has been delivered or refused, or until a signal.
pub fn run(folder: Path, service: MailService, limits: Limits) -> Ending {
  (log, recovered) = journal.open(folder)
  Recovered { index, ledger } = take recovered
  pace = Pace.new(limits.rate, limits.period, Clock.monotonic())
  var interests = index
  with wal.Wal = take log, Desk = desk.State.new(ledger, pace, limits.senders) {
    journal.while_syncing(() => {
      (leftovers, signal) = sockets.until_signal([:int, :term, :hup], shutdown_grace, () => {
        work(edit interests, service, limits.senders)
      })

      if signal is some(kind) { return :interrupted(kind) }
      :finished(leftovers else panic("only a signal cancels the work"))
    })
  }
}

// Returns none if it's canceled.
fn work(edit index: Index, service: MailService, senders: Size) -> Leftovers? {
  {
    (rejected_lines, _) = tasks.all(() => take_in(edit index), () => send_all(service, senders))
    journal.sync()
    Leftovers { rejected_lines, refused_notices: Desk.refused_count() }
  } catch e {
    // A cancel makes reads and syncs fail, which isn't worth reporting.
    if tasks.is_canceled() { none } else { fail e }
  }
}

// Returns how many of the feed's lines were rejected.
fn take_in(edit index: Index) -> Int {
  // No receipt is printed while anything that was taken in has yet to reach the disk.
  claim before Console.line(_) {
    after Desk.publish returned _ { journal.sync returned _ }
  }

  claim before Console.line(_) {
    after Desk.catch_up returned _ { journal.sync returned _ }
  }

  claim before Console.line(_) {
    after save_interest_change returned _ { journal.sync returned _ }
  }

  claim before Console.line(_) {
    after Desk.decline returned _ { journal.sync returned _ }
  }

  claim before Desk.end_feed() { last Feed.next_stretches returned none }

  var feed = Feed.open(), conflicts = 0
  while feed.next_stretches() is some(stretches) {
    var receipts = List<LogLine>()
    for stretch in stretches {
      for change in matching.resolve(edit index, stretch.events) {
        match change {
          :saved(_) | :removed(_) => save_interest_change(change)
          :declined(decline) => Desk.decline(decline)
          :published(matched) => {
            arrival = Desk.publish(matched)
            if arrival is :conflicting { conflicts += 1 }
            receipts.push(receipt(matched, arrival))
          }
        }
      }

      request = stretch.request else continue
      novelty = Desk.compare_request(request)
      if novelty is :conflicting { conflicts += 1 }
      news: LogLine = match novelty {
        :new => "saved, with {Desk.catch_up(request, index)} to send"
        :repeated => "skipped, as it's already saved"
        :conflicting => "rejected, as that id is saved with other terms"
      }

      receipts.push("{request.label()}: {news}")
    }

    // Whoever writes the feed can rely on a receipt, and needn't send the lines up to it again.
    journal.sync()
    for line in receipts { Console.line(line) }
  }

  Desk.end_feed()
  feed.invalid_lines + conflicts
}

fn save_interest_change(change: Change) { journal.write(:change(change)) }

fn receipt(matched: Matched, arrival: Arrival) -> LogLine {
  news: LogLine = match arrival {
    :newer => "saved, with {Desk.match_count(matched.tender.id)} matching"
    :repeated => "skipped, as it's already saved"
    :outdated => "skipped, as a later version is saved"
    :conflicting => "rejected, as that version is saved with other terms"
  }

  "{matched.tender.id} version {matched.tender.version}: {news}"
}

fn send_all(service: MailService, senders: Size) {
  _ = queue.Queue<Job>.new(senders).with_handle(
    jobs => tasks.all(
      () => dispatch(jobs),
      () => tasks.each_index(senders, _ => send_each(service, jobs)),
    )
  )
}

fn dispatch(jobs: concurrent fn(take queue.Request<Job>) -> queue.Response<Job>) {
  // Each time that the pace allows a call, that one job is queued, and only once.
  claim before queue.put<Job>(_, job) {
    last next_job returned some(allowed)
      and allowed == job
      and after queue.put<Job> returned _ { next_job returned _ }
  } except [jobs]

  while next_job() is some(job) and queue.put(jobs, job) {}
  queue.close(jobs)
}

fn send_each(
  service: MailService,
  jobs: concurrent fn(take queue.Request<Job>) -> queue.Response<Job>,
) {
  // A job that's taken from the queue gets only one call.
  claim before deliver(_, job) {
    last queue.pop<Job> returned :ok(taken)
      and taken == job
      and after deliver returned _ { queue.pop<Job> returned _ }
  } except [jobs]

  while queue.pop(jobs) is :ok(job) { as_cleanup(() => deliver(service, job)) }
}

// Waits for a job whose call may start at once. Returns none when there will be no more.
fn next_job() -> Job? {
  // A job is taken, then its record reaches the disk, and then the pace allows its call.
  claim before journal.sync() { last Desk.take_job returned some(_) }
  claim before Desk.try_call() { journal.sync returned _ }
  claim if succeeds and result is not none { last Desk.try_call returned true }
  claim if succeeds and result is some(job) {
    last Desk.take_job returned some(taken)
      and taken == job
      and after Desk.take_job returned some(_) { journal.sync returned _ }
  }

  while not tasks.is_canceled() {
    match Desk.advise(sync_time) {
      :stop => return none
      :wait(time) => _ = desk.changed.wait(time)
      :take_job => if Desk.take_job() is some(job) {
        // If a crash lost the record of a call, the supplier might never hear of a cancellation.
        journal.sync()
        while not Desk.try_call() {
          if tasks.sleep(Desk.time_to_next_call()) is not :woke { return none }
        }

        return job
      }
    }
  }

  none
}

fn deliver(service: MailService, job: Job) {
  // The pace allowed one call, of this letter.
  claim MailService.send.calls.size <= 1
  claim before MailService.send(_, letter) { letter == job.letter }

  // It only counts as delivered or refused if the service said so, or gave it one 500 too many.
  // Otherwise it's tried again.
  claim before Desk.finish(errand, outcome) {
    errand == job.errand and last MailService.send returned reply and match outcome {
      :delivered => reply.verdict is :accepted
      :refused => reply.verdict is :refused
        or (reply.verdict is :try_again(failure)
          and failure.cause is :error_500
          and last Desk.takes_500_as_refusal(job.errand) returned true)
    }
  }

  claim before Desk.retry_later(errand, failure) {
    errand == job.errand
      and last MailService.send returned reply
      and reply.verdict == :try_again(failure)
  }

  claim if succeeds { Desk.finish.calls.size + Desk.retry_later.calls.size == 1 }

  reply = service.send(job.letter)
  match reply.verdict {
    :accepted => {
      Desk.finish(job.errand, :delivered)
      Console.line("{label(job)} sent")
    }
    :refused => finish_as_refused(job, reply)
    :try_again(failure) if failure.cause is :error_500 and Desk.takes_500_as_refusal(job.errand) =>
      finish_as_refused(job, reply)
    :try_again(failure) => {
      delay = Desk.retry_later(job.errand, failure)
      Log.line("{label(job)} will be tried again after {delay}: {reply.description}")
    }
    :misconfigured => fail error.other("check MAIL_URL and MAIL_TOKEN: {reply.description}")
  }
}

fn finish_as_refused(job: Job, reply: Reply) {
  Desk.finish(job.errand, :refused)
  Log.line("{label(job)} was refused, and is set aside: {reply.description}")
}

// Begins a line about the job's letter.
fn label(job: Job) -> LogLine {
  letter = job.letter
  form: LogLine = if job.is_short { "notice (short)" } else { "notice" }
  "{letter.tender} version {letter.version}: {letter.kind.name} {form} to {letter.to}"
}
