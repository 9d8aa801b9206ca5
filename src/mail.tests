import ./samples { supplier }

fn service() -> MailService {
  MailService { api: web.Client { site: web.site("https://mail.example/v1/send") } }
}

fn letter_to(name: Str) -> Letter {
  Letter {
    to: supplier(name),
    subject: "Hi",
    text: "Text",
    tender: "T-1",
    version: 1,
    kind: :whole,
  }
}

fn verdict_for(status: u16) -> Verdict {
  with web.Http = web.FakeHttp { replies: [web.reply(status)] } {
    service().send(letter_to("ann")).verdict
  }
}

test verdict_for {
  200 => :accepted
  202 => :accepted
  308 => :misconfigured
  401 => :misconfigured
  409 => :try_again(Failure { cause: :other, hold: 0s })
  422 => :refused
  429 => :try_again(Failure { cause: :paused, hold: 5s })
  500 => :try_again(Failure { cause: :error_500, hold: 0s })
  503 => :try_again(Failure { cause: :paused, hold: 5s })
}

test "a letter that's sent again has the same key, and another letter doesn't" {
  var http = web.FakeHttp { replies: [web.reply(500), web.reply(200), web.reply(200)] }
  with web.Http = edit http {
    for name in ["ann", "ann", "bo"] { _ = service().send(letter_to(name)) }
  }

  keys = http.sent.map(call => copy call.header("idempotency-key") else "")
  expect keys.size == 3 and keys[0] == keys[1] and keys[1] != keys[2]
  expect http.sent[0].url == "https://mail.example/v1/send"
}

// If an upgrade changed these bytes, a letter that was in doubt could be delivered twice.
test "a letter's key is the same in every release" {
  var http = web.FakeHttp { replies: [web.reply(200)] }
  with web.Http = edit http { _ = service().send(letter_to("ann")) }

  expect json.encode(letter_to("ann"))
    == `{"to":"ann@example.com","subject":"Hi","text":"Text","tender":"T-1","version":1,`
      + `"kind":"whole"}`
  expect http.sent[0].header("idempotency-key")
    == "d90b1949c46a188e8e1e9d415af39a6b5263a476df3f7eee99518ef97d98d3c2"
}

test "every status has the verdict that README.md gives" {
  for status in u16(200)..600 {
    expected: Verdict = if status < 300 {
      :accepted
    } else if status < 400 or [401, 404, 405].has(Int(status)) {
      :misconfigured
    } else if [400, 403, 413, 422].has(Int(status)) {
      :refused
    } else if [429, 503].has(Int(status)) {
      :try_again(Failure { cause: :paused, hold: 5s })
    } else {
      :try_again(Failure { cause: if status == 500 { :error_500 } else { :other }, hold: 0s })
    }

    expect verdict_for(status) == expected
  }
}

test "a bad certificate stops the worker, and isn't taken for a refusal" {
  with web.Http = web.FakeHttp { replies: [:not_sent(:untrusted(:wrong_host))] } {
    expect service().send(letter_to("ann")).verdict is :misconfigured
  }
}

test "only a 429 or a 503 counts against an address, however long it asks for" {
  busy = web.reply(429, headers: [("retry-after", "0")])
  with web.Http = web.FakeHttp { replies: [busy, :not_sent(:timed_out)] } {
    expect service().send(letter_to("ann")).verdict
      == :try_again(Failure { cause: :paused, hold: 0s })
    expect service().send(letter_to("ann")).verdict
      == :try_again(Failure { cause: :other, hold: 5s })
  }
}
