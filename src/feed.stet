// The feed on standard input: one JSON object on each line, for an interest or a tender.
import io
import json { Json }
import streams
import system
import ./interest { Interest, InterestId }
import ./tender { Tender }

pub type Event = interest(Interest) | remove_interest(InterestId) | tender(Tender)

pub Event is Json { tag = :member("type") }

pub type Feed {
  input: io.Reader,
  lines: streams.LineReader,
  line_number: Int = 0,
  pub readonly invalid_lines: Int = 0,
}

pub fn Feed.open() -> Feed {
  Feed { input: io.stdin(), lines: streams.LineReader.new_batching(system.no_limit) }
}

// Waits for a line, and returns the events of all that have arrived with it, or none at the end.
// An invalid line is reported and left out, so that it doesn't hold up other tenders.
pub fn Feed.next_events(edit self) -> List<Event>? {
  has_lines = @lines.next(() => @input.next()) catch streams.LineTooLong(_) {
    panic("lines have no limit")
  }

  if not has_lines { return none }

  var events = List<Event>()
  for line in @lines.line().split('\n') {
    @line_number += 1
    if line.trim().is_empty() { continue }

    // A misspelled field is an error, or it could turn a cancellation into an amendment.
    event = json.decode_strict<Event>(line) catch e {
      Log.line("line {@line_number} is invalid: {e}")
      @invalid_lines += 1
      continue
    }

    events.push(event)
  }

  events
}
