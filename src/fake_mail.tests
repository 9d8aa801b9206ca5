// A mail service for scenes. It delivers a letter once for each key, and checks what may never
// happen at every call.
import server/scenarios { FakeResponse, PeerRequest, Peers }

pub data Mail { to: Text, tender: Text, version: Int, kind: Text, text: Text }

pub shared type FakeMail {
  pub delivered: List<Mail> = [],
  pub call_times: List<Moment> = [],
  pub addressees: List<Text> = [],  // One for each call.
  pub keys: Set<Text> = Set(),
  // The status for a supplier whose letters aren't taken.
  pub statuses: Map<Text, Int> = Map(),
  // How many more of a supplier's calls get a 500.
  pub failures: Map<Text, Int> = Map(),
  // How many calls are told to come back in a minute.
  pub busy_calls: Int = 0,
  pub delay_ms: Int = 0,
}

pub FakeMail is Peers {
  fn respond(edit self, request: PeerRequest) -> FakeResponse {
    expect request.route == ["POST"] and request.header("authorization") == "Bearer secret"
    @call_times.push(request.at)
    mail = Mail {
      to: request.text_at("to").cut('@').0,
      tender: request.text_at("tender"),
      version: request.int_at("version"),
      kind: request.text_at("kind"),
      text: request.text_at("text"),
    }

    @addressees.push(mail.to)
    if @statuses.get(mail.to) is some(status) { return FakeResponse { status } }
    if edit @failures.get(mail.to) is some(left) and left > 0 {
      left -= 1
      return FakeResponse { status: 500 }
    }

    if @busy_calls > 0 {
      @busy_calls -= 1
      return FakeResponse { status: 429, headers: [("retry-after", "60")] }
    }

    if @keys.add(request.header("idempotency-key") else panic("every call has a key")) {
      // Nobody gets a version twice, or an older one after a newer.
      earlier = @delivered.filter(other => other.to == mail.to and other.tender == mail.tender)
      expect earlier.all(other => other.version < mail.version)
      expect (mail.kind == "whole") == earlier.is_empty()
      @delivered.push(mail)
    }

    FakeResponse { status: 202, delay_ms: @delay_ms }
  }
}

// Returns what has been delivered, with a line such as "ann T-1 v1 whole" for each.
pub fn deliveries(mails: [Mail]) -> List<Text> {
  mails.map(mail => "{mail.to} {mail.tender} v{mail.version} {mail.kind}")
}
