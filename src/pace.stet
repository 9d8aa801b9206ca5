// Spaces calls evenly, so that they stay under the mail service's limit.
//
// A burst would spend the allowance on whatever happened to be waiting, and leave none for an
// urgent notice that arrives a moment later.

pub type Rate = Int where 1 <= it <= 1_000_000
pub type Period = Duration where 1ms <= it <= 24h

pub type Pace { pub readonly gap: Duration, pub readonly next_call: MonotonicTime }
  claim every method { @gap == old @gap }

// Allows `rate` calls in any `period`. The service counts a call when it arrives, and some take
// longer to get there, so they're a twentieth further apart than that needs.
pub fn Pace.new(rate: Rate, period: Period, now: MonotonicTime) -> Pace {
  claim result.gap.micros() * rate > period.micros()

  gap = 1us * (period.micros() * 21).ceil_div(rate * 20)

  // An earlier run may have made a call just now.
  Pace { gap, next_call: now + gap }
}

// Returns whether a call may start now, and counts it if so.
pub fn Pace.try_call(edit self, now: MonotonicTime) -> Bool {
  claim result == (now >= old @next_call)
  claim if result { @next_call == now + @gap }

  if now < @next_call { return false }
  @next_call = now + @gap
  true
}

// Allows no call before that time, because the service is busy or down.
pub fn Pace.hold(edit self, until: MonotonicTime) { @next_call = max(@next_call, until) }
