// Errands that are each waiting for a time to come.
import ./ledger { Errand }

pub data Due { at: MonotonicTime, errand: Errand }

fn is_sooner(a: Due, b: Due) -> Bool { a.at < b.at }

pub type Timetable { heap: Heap<Due> = Heap() }
  claim is_heap(@heap.items(), is_sooner)

pub spec fn Timetable.items(self) -> [Due] { @heap.items() }

pub fn Timetable.new() -> Timetable { Timetable {} }

pub fn Timetable.add(edit self, errand: Errand, at: MonotonicTime) {
  claim is_permutation(@items(), (old self).items() + [Due { at, errand }])

  @heap.push(Due { at, errand }, is_sooner)
}

pub fn Timetable.next_time(self) -> MonotonicTime? {
  claim every due in @items() { result is some(first) and first <= due.at }
  claim if result is some(first) {
    any due in @items() { due.at == first }
  }

  @heap.peek()?.at
}

// Removes and returns the errands whose times have come.
pub fn Timetable.take_due(edit self, now: MonotonicTime) -> List<Errand> {
  claim every due: Due {
    @items().has(due) == ((old self).items().has(due) and due.at > now)
  }

  claim every errand: Errand {
    result.has(errand) == any due in (old self).items() { due.errand == errand and due.at <= now }
  }

  var errands = List<Errand>()
  spec before = @items()
  while @next_time() is some(at) and at <= now {
    invariant every due in @items() { before.has(due) }
    invariant every due in before {
      @items().has(due) or (due.at <= now and errands.has(due.errand))
    }

    invariant every errand in errands {
      any due in before { due.errand == errand and due.at <= now }
    }

    errands.push((@heap.pop(is_sooner) else panic("there's a next time")).errand)
  }

  errands
}

// Returns whether the test holds for every errand whose time has come.
pub fn Timetable.all_due(self, now: MonotonicTime, test: fn(Errand) -> Bool) -> Bool {
  @heap.unordered().all(due => due.at > now or test(due.errand))
}
