// tenders match < FEED
//
// Matches public tenders against suppliers' saved interests.
import cli
import io
import json { Json }
import ./feed { Feed }
import ./index { Index }
import ./interest { Supplier }
import ./matching

// Matches the tenders on standard input against suppliers' interests.
type Command =
  | match_only  // print each tender's matches, and neither send nor save anything

Command is cli.Cli { match_only as "match" }

// The exit codes. The command line's parser gives 2 too.
const exit_incomplete: u8 = 1
const exit_failed: u8 = 3

data MatchReport is Json { tender: Text, version: Int, suppliers: List<Supplier> }

fn print_matches() -> u8 {
  var feed = Feed.open(), index = Index.new()
  while feed.next_events() is some(events) {
    for change in matching.resolve(edit index, events) {
      :published(matched) = change else continue
      tender = matched.tender
      report = MatchReport {
        tender: tender.id,
        version: tender.version,
        suppliers: matched.suppliers,
      }

      Console.print(json.encode(report))
    }
  }

  if feed.invalid_lines > 0 { exit_incomplete } else { 0 }
}

fn main() -> u8 {
  command = cli.read<Command>("tenders") catch e { return cli.report(e) }
  match command {
    :match_only => print_matches() catch e { io.report(exit_failed, "tenders: {e}") }
  }
}
