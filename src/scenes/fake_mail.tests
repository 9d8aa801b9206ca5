// A mail service for scenes. It delivers a letter once for each key, and checks what may never
// happen at every call.
import server/scenarios { Checkpoint, FakeResponse, PeerRequest, Peers }

pub data Mail { to: Text, tender: Text, version: Int, kind: Text, subject: Text, text: Text }

fn Mail.of(request: PeerRequest) -> Mail {
  Mail {
    to: request.text_at("to").cut('@').0,
    tender: request.text_at("tender"),
    version: request.int_at("version"),
    kind: request.text_at("kind"),
    subject: request.text_at("subject"),
    text: request.text_at("text"),
  }
}

pub fn Mail.is_short(self) -> Bool { @text.contains("The other details couldn't be sent.") }

pub shared type FakeMail {
  pub delivered: List<Mail> = [],
  pub call_times: List<Moment> = [],
  pub tried: List<Mail> = [],  // One for each call.
  pub keys: Set<Text> = Set(),
  // The status for a supplier whose letters aren't taken.
  pub statuses: Map<Text, Int> = Map(),
  // Whether a body over 10 KB gets `size_status`, where 0 closes the connection.
  pub limits_size: Bool = false,
  pub size_status: Int = 413,
  // The suppliers and tenders that have had a letter refused.
  pub refused: Set<(Text, Text)> = Set(),
  // Those whose letters only make sense after a refusal by 500s. Check them when the scene ends.
  pub refused_by_500s: Set<(Text, Text)> = Set(),
  // How many more of a supplier's calls get a 500.
  pub failures: Map<Text, Int> = Map(),
  // How many calls are told to come back in a minute.
  pub busy_calls: Int = 0,
  pub delay_ms: Int = 0,
}

pub FakeMail is Peers {
  fn respond(edit self, request: PeerRequest) -> FakeResponse {
    expect request.route == ["POST"] and request.header("authorization") == "Bearer secret"
    mail = Mail.of(request)
    @call_times.push(request.at)
    @tried.push(mail)
    if @turn_away(mail, request.body.size) is some(response) { return response }

    if @keys.add(request.header("idempotency-key") else panic("every call has a key")) {
      @check_delivery(mail)
      @delivered.push(mail)
    }

    FakeResponse { status: 202, delay_ms: @delay_ms }
  }
}

// Returns the reply that the scene has asked for, or none if the letter is to be taken.
fn FakeMail.turn_away(edit self, mail: Mail, body_size: Size) -> FakeResponse? {
  is_too_large = @limits_size and body_size > 10_000
  if (if is_too_large { @size_status } else { @statuses.get(mail.to) }) is some(status) {
    if status is 400 | 403 | 413 | 422 { @refused.add((mail.to, mail.tender)) }
    return FakeResponse { status }
  }

  if edit @failures.get(mail.to) is some(left) and left > 0 {
    left -= 1
    return FakeResponse { status: 500 }
  }

  if @busy_calls > 0 {
    @busy_calls -= 1
    return FakeResponse { status: 429, headers: [("retry-after", "60")] }
  }

  none
}

// Checks a letter against the earlier ones for its supplier and tender.
fn FakeMail.check_delivery(edit self, mail: Mail) {
  // Nobody gets an older version after a newer, nor one twice, unless the first was short, or was
  // delivered in spite of the 500s that made it count as refused.
  earlier = @delivered.filter(other => other.to == mail.to and other.tender == mail.tender)
  expect earlier.all(other => other.version <= mail.version and other != mail)
  if earlier.any(
    other => other.version == mail.version and (mail.is_short() or not other.is_short())
  ) {
    @refused_by_500s.add((mail.to, mail.tender))
  }

  // A first letter is whole, though after a refusal the tender may have been canceled. A later one
  // is only whole or short after a refusal.
  was_refused = @refused.has((mail.to, mail.tender))
  if earlier.is_empty() {
    expect mail.kind == "whole" or (was_refused and mail.kind == "cancellation")
    expect not mail.is_short()
  } else if (mail.kind == "whole" or mail.is_short()) and not was_refused {
    @refused_by_500s.add((mail.to, mail.tender))
  }
}

// Returns what has been delivered, with a line such as "ann T-1 v1 whole" for each.
pub fn deliveries(mails: [Mail]) -> List<Text> {
  mails.map(mail => {
    "{mail.to} {mail.tender} v{mail.version} {if mail.is_short() { "short " } else { "" }}{mail.kind}"
  })
}

// Returns whether the worker took a 500 as a refusal, after five tries of one letter. The fake
// can't tell, since a simulation's 500s don't come from it.
pub fn was_refused_by_500s(to: Str, tender: Str) -> Bool {
  keys = Checkpoint {}.outgoing_calls("POST")
    .filter(call => call.contains("\"to\":\"{to}@") and call.contains("\"tender\":\"{tender}\""))
    .map(call => call.header("idempotency-key"))
  keys.any(key => keys.count(other => other == key) >= 5)
    and Checkpoint {}.was_logged(
      "\"{to}@example.com\" was refused, and is set aside: \"answered 500"
    )
}
