// The feed on standard input: one JSON object on each line, for an interest, a tender, a request or
// a decline.
import io
import json { Json }
import ./decline { Decline }
import ./interest { Interest, InterestId }
import ./request { Request }
import ./tender { Tender }

pub type Line =
  | interest(Interest)
  | remove_interest(InterestId)
  | tender(Tender)
  | catch_up(Request)
  | decline(Decline)

pub Line is Json { tag = :member("type") }

pub type Event =
  | interest(Interest)
  | remove_interest(InterestId)
  | tender(Tender)
  | decline(Decline)

// Some events, and any request that directly follows them. It has to be answered before later
// events change the interests or the tenders.
pub data Stretch { events: List<Event>, request: Request? }

pub type Feed {
  input: io.Reader,
  unfinished_line: List<u8> = [],
  line_number: Int = 0,
  pub readonly invalid_lines: Int = 0,
}

pub fn Feed.open() -> Feed { Feed { input: io.stdin() } }

// Waits for a line, and returns all that have arrived with it, or none at the end.
// An invalid line is reported and left out, so that it doesn't hold up other tenders.
pub fn Feed.next_stretches(edit self) -> List<Stretch>? {
  lines = try @next_lines()
  var stretches = List<Stretch>(), events = List<Event>()
  for line in lines.split('\n') {
    @line_number += 1
    if line.trim().is_empty() { continue }

    // A misspelled field is an error, or it could turn a cancellation into an amendment.
    decoded = json.decode_strict<Line>(line) catch e {
      Log.line("line {@line_number} is invalid: {e}")
      @invalid_lines += 1
      continue
    }

    match take decoded {
      :interest(interest) => events.push(:interest(interest))
      :remove_interest(id) => events.push(:remove_interest(id))
      :tender(tender) => events.push(:tender(tender))
      :decline(decline) => events.push(:decline(decline))
      :catch_up(request) => stretches.push(Stretch { events: replace(edit events, []), request })
    }
  }

  stretches.push(Stretch { events, request: none })
  stretches
}

// Returns whole lines, without the last one's ending. A batching LineReader won't do here, since it
// waits for its batch to fill, and on a quiet feed that could take hours.
fn Feed.next_lines(edit self) -> List<u8>? {
  while @input.next() is some(chunk) {
    (before, after) = chunk.cut_last('\n')
    @unfinished_line.extend(before)
    if after is some(rest) { return replace(edit @unfinished_line, copy rest) }
  }

  if @unfinished_line.is_empty() { none } else { replace(edit @unfinished_line, []) }
}
