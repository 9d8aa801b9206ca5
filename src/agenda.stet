// The errands that are waiting, in the order of their ranks.
//
// An errand is added again whenever its standing changes, and `take_first` weeds out the old
// entries.
import sorted { SortedMap }
import ./ledger { Errand, Ledger, Rank }

pub type Agenda {
  entries: SortedMap<Rank, Errand>,
  // The latest time that any of them was ranked by.
  ranked_at: Moment,
}
  claim @entries.is_valid()

// Says that the errand is owed, and has an entry that isn't behind its true place.
pub spec fn Agenda.lists(self, ledger: Ledger, errand: Errand) -> Bool {
  standing = ledger.standing(errand) else return false
  as_open = Rank { is_closed: false, due: standing.due, turn: standing.turn }
  @entries.get(as_open) == errand or @entries.get(standing.rank(@ranked_at)) == errand
}

// Starts with all that the ledger owes.
pub fn Agenda.new(ledger: Ledger, now: Moment) -> Agenda {
  claim result.ranked_at == now
  claim every errand: Errand { result.lists(ledger, errand) == ledger.turns.has(errand) }

  var agenda = Agenda { entries: SortedMap.new(), ranked_at: now }
  for errand, _ in ledger.turns { agenda.add(ledger, errand, now) }
  agenda
}

// Does nothing if the errand isn't owed.
pub fn Agenda.add(edit self, ledger: Ledger, errand: Errand, now: Moment) {
  claim @ranked_at == max(old @ranked_at, now)
  claim @lists(ledger, errand) == ledger.turns.has(errand)
  claim every other: Errand {
    if (old self).lists(ledger, other) { @lists(ledger, other) }
  }

  @ranked_at = max(@ranked_at, now)
  if ledger.rank(errand, now) is some(rank) { _ = @entries.put(rank, errand) }
}

// It may be false when there are only old entries.
pub fn Agenda.is_empty(self) -> Bool {
  claim result == (@entries.entries().size == 0)

  @entries.is_empty()
}

// Removes and returns the most urgent errand that's wanted, and drops any that were ahead of it.
pub fn Agenda.take_first(
  edit self,
  ledger: Ledger,
  now: Moment,
  is_wanted: fn(Errand) -> Bool,
) -> Errand? {
  claim if result is some(first) {
    ledger.turns.has(first) and is_wanted(first)
  } else {
    @is_empty()
  }

  claim every other: Errand {
    if (old self).lists(ledger, other) and is_wanted(other) and result != other {
      @lists(ledger, other) and result is some(first) and ledger.goes_before(first, other, now)
    }
  }

  // If the clock has been put back, a tender that was ranked as closed may be open.
  if now < @ranked_at { self = Agenda.new(ledger, now) }
  @ranked_at = now

  while @entries.pop_first() is some(entry) {
    invariant @entries.is_valid() and @ranked_at == now
    invariant every other: Errand {
      if (old self).lists(ledger, other) and is_wanted(other) { @lists(ledger, other) }
    }

    errand = entry.value
    if not is_wanted(errand) { continue }
    rank = ledger.rank(errand, now) else continue
    if rank == entry.key { return errand }
    _ = @entries.put(rank, errand)
  }

  none
}
