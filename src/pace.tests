type SmallRate = Int where 1 <= it <= 5

test "no period has more calls than the rate" (rate: SmallRate, waits_ms: List<u8>) {
  var now = Clock.monotonic(), pace = Pace.new(rate, 200ms, now), calls = List<MonotonicTime>()
  for wait_ms in waits_ms {
    now += 1ms * Int(wait_ms)
    if pace.try_call(now) { calls.push(now) }
    expect calls.count(at => now - at <= 200ms) <= rate
  }
}

test "a call is allowed as soon as the gap and any hold have ended" {
  start = Clock.monotonic()
  var pace = Pace.new(10, 1s, start)
  expect not pace.try_call(start + 104ms) and pace.try_call(start + 105ms)

  pace.hold(start + 9s)
  pace.hold(start + 2s)
  expect not pace.try_call(start + 8s) and pace.try_call(start + 9s)
}
