// Spaces calls evenly, so that they stay under the mail service's limit.
//
// A burst would spend the allowance on whatever happened to be waiting, and leave none for an
// urgent notice that arrives a moment later.

pub type Rate = Int where 1 <= it <= 1_000_000
pub type Period = Duration where 1ms <= it <= 24h

pub type Pace {
  pub readonly gap: Duration,
  pub readonly next_call: MonotonicTime,
  // When each call was allowed.
  pub readonly calls: ProofOnly<List<MonotonicTime>> = proof_only([]),
}
  claim @gap > 0s
  claim @calls.size == 0 or @calls[@calls.size - 1] + @gap <= @next_call
  claim every at in 1..@calls.size { @calls[at - 1] + @gap <= @calls[at] }
  // Nothing shortens the gap, or brings the next call forward.
  claim every method { @gap == old @gap and @next_call >= old @next_call }

// No period, wherever it starts, has more calls than the rate. The clock stops at the distant
// future, which is thousands of years away.
pub proof fn keeps_to_rate(pace: Pace, rate: Rate, period: Period, first: Size) {
  require pace.gap.micros() * rate > period.micros()
  require pace.next_call < MonotonicTime.distant_future() and first + rate < pace.calls.size

  claim pace.calls[first + rate] - pace.calls[first] > period

  calls_are_apart(pace, first, first + rate)
}

proof fn calls_are_apart(pace: Pace, first: Int, last: Int) {
  require pace.next_call < MonotonicTime.distant_future() and 0 <= first <= last < pace.calls.size
  decreases last - first

  claim (pace.calls[last] - pace.calls[first]).micros() >= pace.gap.micros() * (last - first)

  if first < last { calls_are_apart(pace, first, last - 1) }
}

// Allows `rate` calls in any `period`. The service counts a call when it arrives, and some take
// longer to get there, so they're a twentieth further apart than that needs.
pub fn Pace.new(rate: Rate, period: Period, now: MonotonicTime) -> Pace {
  claim result.gap.micros() * rate > period.micros()
  claim result.next_call == now + result.gap and result.calls.size == 0

  // Nor is it needlessly slow.
  claim (result.gap.micros() - 1) * rate * 20 < period.micros() * 21

  gap = 1us * (period.micros() * 21).ceil_div(rate * 20)

  // An earlier run may have made a call just now.
  Pace { gap, next_call: now + gap }
}

// Returns whether a call may start now, and counts it if so.
pub fn Pace.try_call(edit self, now: MonotonicTime) -> Bool {
  claim result == (now >= old @next_call)
  claim if result { @next_call == now + @gap and @calls == old @calls + [now] }
  claim if not result { identical(self, old self) }

  if now < @next_call { return false }
  @next_call = now + @gap
  @calls = proof_only(@calls + [now])
  true
}

// Allows no call before that time, because the service is busy or down.
pub fn Pace.hold(edit self, until: MonotonicTime) {
  claim @next_call == if until > old @next_call { until } else { old @next_call }
  claim @calls == old @calls

  @next_call = max(@next_call, until)
}
