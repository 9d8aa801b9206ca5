// Which addresses give way to others, because their letters have been paused: answered with 429 or
// 503. Such a reply doesn't say whether the trouble is with the address or the whole service.
import ./interest { Supplier }

const time_behind = 5m

// Addresses go in the order of their tiers, whatever their deadlines.
pub data Tier {
  // The last two calls to end were both paused, and so was this address since the last delivery.
  is_suspect: Bool = false,
  // It was paused twice, with deliveries in between but none to it.
  is_behind: Bool = false,
}

pub Tier is Ordered

pub type Pauses {
  in_a_row: Int = 0,
  deliveries: Int = 0,
  // How many deliveries there had been at each address's last pause, unless it has had one since.
  last_pauses: Map<Supplier, Int> = Map(),
  behind_until: Map<Supplier, MonotonicTime> = Map(),
}

pub fn Pauses.new() -> Pauses { Pauses {} }

pub fn Pauses.tier(self, address: Supplier) -> Tier {
  Tier {
    is_suspect: @in_a_row >= 2 and @last_pauses.get(address) == @deliveries,
    is_behind: @behind_until.has(address),
  }
}

pub fn Pauses.note_pause(edit self, address: Supplier, now: MonotonicTime) {
  @in_a_row += 1
  if @last_pauses.put(address, @deliveries) is some(earlier) and earlier < @deliveries {
    @behind_until[address] = now + time_behind
  }
}

pub fn Pauses.note_delivery(edit self, address: Supplier) {
  // An address that takes its mail gives way to none, and an outage that's over counts against
  // none.
  claim @tier(address) == Tier {}
  claim every other: Supplier { not @tier(other).is_suspect }

  @in_a_row = 0
  @deliveries += 1
  _ = @last_pauses.swap_remove(address)
  _ = @behind_until.swap_remove(address)
}

// For a call that has ended in neither a pause nor a delivery.
pub fn Pauses.note_other_ending(edit self) { @in_a_row = 0 }

// Lets back those whose time behind is up.
pub fn Pauses.expire(edit self, now: MonotonicTime) {
  @behind_until.retain((_, until) => until > now)
}
