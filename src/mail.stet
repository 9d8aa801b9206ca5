// The mail service's HTTP interface, which README.md describes.
import codec
import json
import sha256
import web
import ./letter { Letter }

const call_timeout = 30s

// How long to leave a service alone that's down, or that's busy and doesn't say for how long.
const usual_hold = 5s

pub type MailService { api: web.Client }

pub type Verdict =
  | accepted
  | refused  // The service won't take this letter.
  | try_again(Failure)
  | misconfigured  // The address, the token or a certificate is wrong, so no letter can be sent.

// A call that ended with no outcome. The service may have taken the letter.
pub data Failure {
  cause: Cause,
  hold: Duration = 0s,  // How long to make no call at all, for any letter.
}

// A pause counts against the letter's address. It needn't come with a hold, as `Retry-After` can be
// 0, and a failed connection has a hold but isn't a pause.
pub type Cause =
  | paused  // 429 or 503.
  | error_500
  | other

pub fn Failure.holds_all_calls(self) -> Bool { @hold > 0s }

pub data Reply { verdict: Verdict, description: Text }

pub fn MailService.from_env() -> MailService {
  MailService { api: web.from_env(url: "MAIL_URL", bearer: "MAIL_TOKEN") }
}

// Makes one call. Retries are left to the caller, since they count against the service's limit.
pub fn MailService.send(self, letter: Letter) -> Reply {
  claim web.Client.send.calls.size == 1
  claim before web.Client.send(_, _, call) {
    call.effect is :once
      and call.body is :json(body)
      and body == json.encode(letter)
      and call.headers == [("idempotency-key", codec.hex(sha256.sha256(body)))]
  }

  // Nothing but a 2xx reply counts as a delivery.
  claim any web.Client.send returned sent {
    (result.verdict is :accepted) == match sent {
      :response(response) => 200 <= response.status < 300
      :too_large(status, _) | :truncated(status, _) => 200 <= status < 300
      else => false
    }
  }

  body = json.encode(letter)

  // Every try of a notice has the same body, even after a restart, and so has the same key.
  key = codec.hex(sha256.sha256(body))
  call = web.Request {
    method: "POST",
    headers: [("idempotency-key", key)],
    body: :json(body),
    timeout: call_timeout,
    effect: :once,
    truncate_body: true,
  }

  sent = @api.send("/", call)
  verdict: Verdict = match sent {
    :response(response) => judge(response.status, response.retry_after(Clock.now()) else usual_hold)
    :too_large(status, _) | :truncated(status, _) => judge(status, usual_hold)
    :not_sent(cause) => if cause.is_lasting() {
      :misconfigured
    } else {
      :try_again(Failure { cause: :other, hold: usual_hold })
    }
    :lost(_) | :timed_out | :canceled(_) => :try_again(Failure { cause: :other })
    :invalid(_) => :misconfigured
  }

  Reply { verdict, description: sent.describe() }
}

fn judge(status: u16, hold: Duration) -> Verdict {
  match status {
    200..=299 => :accepted
    400 | 403 | 413 | 422 => :refused
    429 | 503 => :try_again(Failure { cause: :paused, hold })
    500 => :try_again(Failure { cause: :error_500 })
    300..=399 | 401 | 404 | 405 => :misconfigured
    else => :try_again(Failure { cause: :other })
  }
}
