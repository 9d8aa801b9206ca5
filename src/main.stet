// tenders run --data FOLDER [--rate N] [--per DURATION] [--senders N] < FEED
// tenders match < FEED
//
// Matches public tenders against suppliers' saved interests, and mails them notices. MAIL_URL says
// where the mail service is, and MAIL_TOKEN is its token.
import cli
import io
import json { Json }
import ./feed { Feed }
import ./index { Index }
import ./interest { Supplier }
import ./mail { MailService }
import ./matching { Matched }
import ./pace
import ./preview { Preview }
import ./request { Pick }
import ./worker

// Every call to the mail service is a job's, so none gets round the pace or the journal.
claim never uses network except [worker.deliver, MailService.from_env]

// Matches the tenders on standard input against suppliers' interests.
type Command =
  | run(RunOptions)  // send notices through the mail service at MAIL_URL, with MAIL_TOKEN
  | match_only       // print each tender's matches, and neither send nor save anything

data RunOptions {
  data: cli.File,         // where to keep the interests, the tenders and who has been told
  rate: pace.Rate = 10,   // the most calls that the mail service takes in a period
  per: pace.Period = 1s,  // the length of that period
  senders: Senders = 8,   // the most calls at once
}

type Senders = Int where 1 <= it <= 1000

Command is cli.Cli { match_only as "match" }

RunOptions is cli.Cli {
  data as "--data FOLDER"
  per as "--per DURATION"
}

const exit_incomplete: u8 = 1
const exit_misused: u8 = 2
const exit_failed: u8 = 3

fn run_worker(options: RunOptions) -> u8 {
  service = MailService.from_env() catch e { return io.report(exit_misused, "tenders: {e}") }
  limits = worker.Limits { rate: options.rate, period: options.per, senders: options.senders }
  match worker.run(options.data.path(), service, limits) {
    :finished(left) => report_leftovers(left)
    :interrupted(signal) => {
      Signals.exit_with_signal(signal)
      signal.exit_code()
    }
  }
}

fn report_leftovers(left: worker.Leftovers) -> u8 {
  if left.rejected_lines == 0 and left.refused_notices == 0 { return 0 }

  io.report(
    exit_incomplete,
    "tenders: lines rejected: {left.rejected_lines}, notices refused: {left.refused_notices}",
  )
}

data MatchReport is Json { tender: Text, version: Int, suppliers: List<Supplier> }
data PickReport is Json { catch_up: Text, tender: Text, version: Int, suppliers: List<Supplier> }

fn print_matches() -> u8 {
  claim never uses network

  var feed = Feed.open(), index = Index.new(), preview = Preview.new(), conflicts = 0
  while feed.next_stretches() is some(stretches) {
    for stretch in stretches {
      for change in take matching.resolve(edit index, stretch.events) {
        match take change {
          :saved(_) | :removed(_) => {}
          :declined(decline) => preview.decline(decline)
          :published(found) => {
            matched = preview.without_declined(found)
            print_match(matched)
            preview.publish(matched)
          }
        }
      }

      request = stretch.request else continue
      match request.compare(preview.requests) {
        :new => for pick in preview.catch_up(request, index, Clock.now()) {
          print_pick(request.id, pick)
        }
        :repeated => {}
        :conflicting => {
          Log.line("{request.label()}: rejected, as that id is saved with other terms")
          conflicts += 1
        }
      }
    }
  }

  if feed.invalid_lines + conflicts > 0 { exit_incomplete } else { 0 }
}

fn print_match(matched: Matched) {
  tender = matched.tender
  report = MatchReport { tender: tender.id, version: tender.version, suppliers: matched.suppliers }
  Console.print(json.encode(report))
}

fn print_pick(catch_up: Str, pick: Pick) {
  report = PickReport {
    catch_up,
    tender: pick.tender,
    version: pick.version,
    suppliers: pick.suppliers,
  }

  Console.print(json.encode(report))
}

fn main() -> u8 {
  command = cli.read<Command>("tenders") catch e { return cli.report(e) }
  {
    match command {
      :run(options) => run_worker(options)
      :match_only => print_matches()
    }
  } catch e {
    io.report(exit_failed, "tenders: {e}")
  }
}
