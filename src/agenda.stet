// The errands that are waiting, in the order of their addresses' tiers and then of their ranks.
//
// An errand is added again whenever its standing changes, and `take_first` weeds out the old
// entries.
import sorted { SortedMap }
import ./interest { Supplier }
import ./ledger { Errand, Ledger, Rank }
import ./pauses { Pauses, Tier }

data Place { tier: Tier, rank: Rank }

Place is Ordered

pub type Agenda {
  entries: SortedMap<Place, Errand>,
  // An entry starts in the first tier. These addresses have had some moved to a later one.
  moved: Map<Supplier, Tier> = Map(),
  // The latest time that any of them was ranked by.
  ranked_at: Moment,
}
  claim @entries.is_valid()

// Says that the errand is owed, and has an entry that isn't behind its true place.
pub spec fn Agenda.lists(self, ledger: Ledger, errand: Errand) -> Bool {
  @lists_in(Tier {}, ledger, errand)
    or (@moved.get(errand.supplier) is some(tier) and @lists_in(tier, ledger, errand))
}

spec fn Agenda.lists_in(self, tier: Tier, ledger: Ledger, errand: Errand) -> Bool {
  standing = ledger.standing(errand) else return false
  as_open = Rank { is_closed: false, due: standing.due, turn: standing.turn }
  @entries.get(Place { tier, rank: as_open }) == errand
    or @entries.get(Place { tier, rank: standing.rank(@ranked_at) }) == errand
}

// Says that the first errand's address is in an earlier tier, or else that it's more urgent.
pub spec fn goes_before(
  ledger: Ledger,
  pauses: Pauses,
  first: Errand,
  second: Errand,
  now: Moment,
) -> Bool {
  a = pauses.tier(first.supplier)
  b = pauses.tier(second.supplier)
  if a.is_suspect != b.is_suspect { return b.is_suspect }
  if a.is_behind != b.is_behind { return b.is_behind }
  ledger.goes_before(first, second, now)
}

// Starts with all that the ledger owes.
pub fn Agenda.new(ledger: Ledger, now: Moment) -> Agenda {
  claim result.ranked_at == now
  claim every errand: Errand { result.lists(ledger, errand) == ledger.turns.has(errand) }

  var agenda = Agenda { entries: SortedMap.new(), ranked_at: now }
  for errand, _ in ledger.turns { agenda.add(ledger, errand, now) }
  agenda
}

// Does nothing if the errand isn't owed.
pub fn Agenda.add(edit self, ledger: Ledger, errand: Errand, now: Moment) {
  claim @ranked_at == max(old @ranked_at, now)
  claim @lists(ledger, errand) == ledger.turns.has(errand)
  claim every other: Errand {
    if (old self).lists(ledger, other) { @lists(ledger, other) }
  }

  @ranked_at = max(@ranked_at, now)
  if ledger.rank(errand, now) is some(rank) {
    _ = @entries.put(Place { tier: Tier {}, rank }, errand)
  }
}

// It may be false when there are only old entries.
pub fn Agenda.is_empty(self) -> Bool {
  claim result == (@entries.entries().size == 0)

  @entries.is_empty()
}

// Removes and returns the first errand that's wanted, and drops any that were ahead of it.
pub fn Agenda.take_first(
  edit self,
  ledger: Ledger,
  pauses: Pauses,
  now: Moment,
  is_wanted: fn(Errand) -> Bool,
) -> Errand? {
  claim if result is some(first) {
    ledger.turns.has(first) and is_wanted(first)
  } else {
    @is_empty()
  }

  claim every other: Errand {
    if (old self).lists(ledger, other) and is_wanted(other) and result != other {
      @lists(ledger, other)
        and result is some(first)
        and goes_before(ledger, pauses, first, other, now)
    }
  }

  // If the clock has been put back, a tender that was ranked as closed may be open.
  if now < @ranked_at { self = Agenda.new(ledger, now) }
  @ranked_at = now
  if @moved.any((address, tier) => pauses.tier(address) != tier) { @move_back(ledger) }

  while @entries.pop_first() is some(entry) {
    invariant @entries.is_valid() and @ranked_at == now
    invariant every address, tier in @moved { pauses.tier(address) == tier }
    invariant every other: Errand {
      if (old self).lists(ledger, other) and is_wanted(other) { @lists(ledger, other) }
    }

    errand = entry.value
    prove every other: Errand {
      if other != errand and (old self).lists(ledger, other) and is_wanted(other) {
        @lists(ledger, other)
      }
    }

    if not is_wanted(errand) { continue }
    rank = ledger.rank(errand, now) else continue
    place = Place { tier: pauses.tier(errand.supplier), rank }
    if place == entry.key { return errand }
    @put(ledger, errand, place)
  }

  none
}

fn Agenda.put(edit self, ledger: Ledger, errand: Errand, place: Place) {
  proved require ledger.standing(errand)?.rank(@ranked_at) == place.rank
  proved require (@moved.get(errand.supplier) else place.tier) == place.tier
  claim @lists(ledger, errand)
  claim every other: Errand {
    if (old self).lists(ledger, other) { @lists(ledger, other) }
  }

  if place.tier != Tier {} { @moved[errand.supplier] = place.tier }
  _ = @entries.put(place, errand)
}

// Puts every entry back in the first tier.
fn Agenda.move_back(edit self, ledger: Ledger) {
  claim @moved.is_empty() and @ranked_at == old @ranked_at
  claim every errand: Errand {
    if (old self).lists(ledger, errand) { @lists(ledger, errand) }
  }

  while @entries.last() is some(last) and last.key.tier != Tier {} {
    invariant @entries.is_valid() and @ranked_at == old @ranked_at
    invariant every errand: Errand {
      if (old self).lists(ledger, errand) { @lists(ledger, errand) }
    }

    entry = @entries.pop_last() else panic("there's a last entry")
    @add(ledger, entry.value, @ranked_at)
  }

  @moved.clear()
}

// Returns the tier of the errand that `take_first` would take.
pub fn Agenda.first_tier(
  edit self,
  ledger: Ledger,
  pauses: Pauses,
  now: Moment,
  is_wanted: fn(Errand) -> Bool,
) -> Tier? {
  claim every errand: Errand {
    if (old self).lists(ledger, errand) and is_wanted(errand) { @lists(ledger, errand) }
  }

  first = try @take_first(ledger, pauses, now, is_wanted)
  @add(ledger, first, now)
  pauses.tier(first.supplier)
}
