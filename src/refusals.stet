// What has become of each notice that was refused in this run. It's forgotten once the supplier has
// been delivered a full letter.
import ./dossier { Outcome }
import ./ledger { Errand, Ledger }
import ./timetable { Due, Timetable }

const first_wait = 1m

// A refused notice goes through these in order, though it may skip some. Each further refusal of a
// full letter starts it again.
pub type Stage =
  | shortened  // A short letter is waiting or under way in its place.
  | resting    // It can't be chosen until its wait is over.
  | recalled   // Its wait is over. It may be chosen, but rests again if the feed ends first.
  | lifted     // It's like any other notice again, but still counts in the run's report.

// A notice that's set aside doesn't keep the run from ending.
fn Stage.is_set_aside(self) -> Bool { self is :resting | :recalled }

// The wait that follows a full letter's refusal. `version_at` is a position in its dossier.
data Wait { version_at: Size, length: Duration, until: MonotonicTime }

// The wait doubles with each refusal of the same version.
fn Wait.after(earlier: Wait?, version_at: Size, now: MonotonicTime) -> Wait {
  length = match earlier {
    some(last) if last.version_at == version_at => last.length * 2
    else => first_wait
  }

  Wait { version_at, length, until: now + length }
}

pub type Refusals {
  pub readonly stages: Map<Errand, Stage> = Map(),
  pub readonly set_aside_count: Int = 0,
  waits: Map<Errand, Wait> = Map(),
  // When the waits end. Some entries are left over from earlier versions.
  pub readonly wait_ends: Timetable = Timetable.new(),
}
  claim @set_aside_count == @stages.values().count(stage => stage.is_set_aside())

pub fn Refusals.new() -> Refusals {
  claim result.stages.is_empty()

  Refusals {}
}

pub fn Refusals.is_at(self, errand: Errand, stage: Stage) -> Bool { @stages.get(errand) == stage }

pub fn Refusals.is_set_aside(self, errand: Errand) -> Bool {
  claim result == (@is_at(errand, :resting) or @is_at(errand, :recalled))

  @stages.get(errand)?.is_set_aside() else false
}

// Says that the errand is resting, and has a time at which to be recalled.
pub spec fn Refusals.awaits_recall(self, errand: Errand) -> Bool {
  @is_at(errand, :resting)
    and @waits.get(errand) is some(wait)
    and @wait_ends.items().has(Due { at: wait.until, errand })
}

// Says that every other errand is at the stage that it was.
pub spec fn Refusals.differs_only_in(self, before: Refusals, errand: Errand) -> Bool {
  every other: Errand {
    other == errand or @stages.get(other) == before.stages.get(other)
  }
}

// Call this once the ledger has the outcome.
pub fn Refusals.note_outcome(
  edit self,
  ledger: Ledger,
  errand: Errand,
  outcome: Outcome,
  now: MonotonicTime,
) {
  claim @differs_only_in(old self, errand)

  dossier = ledger.dossiers[errand.tender]
  notice = dossier.contacts[errand.supplier].notice
  if notice.is_short {
    // Unless it's shortened, an earlier run began this letter, or there's a newer version. Either
    // way, the whole tender has yet to be tried.
    if @is_at(errand, :shortened) {
      @set_aside(ledger, errand)
    } else if outcome is :refused {
      @move(errand, :lifted)
    }
  } else if outcome is :delivered {
    @move(errand, none)
    _ = @waits.swap_remove(errand)
  } else {
    @waits[errand] = Wait.after(@waits.get(errand), notice.at, now)
    if notice.at < dossier.versions.size - 1 {
      @move(errand, :lifted)
    } else if ledger.short_notice(errand) is not none {
      @move(errand, :shortened)
    } else {
      @set_aside(ledger, errand)
    }
  }
}

// After a decline, a refused notice may no longer be owed, and then there's nothing to wait for.
fn Refusals.set_aside(edit self, ledger: Ledger, errand: Errand) {
  if ledger.turns.has(errand) {
    @move(errand, :resting)
    @wait_ends.add(errand, @waits[errand].until)
  } else {
    @move(errand, :lifted)
  }
}

// For a recalled notice that's chosen, one with a new version, or one that's no longer owed. Does
// nothing unless it was refused.
pub fn Refusals.lift(edit self, errand: Errand) {
  claim @differs_only_in(old self, errand)
  claim @stages.get(errand) == if (old @stages).has(errand) { Stage.lifted } else { none }

  if @stages.has(errand) { @move(errand, :lifted) }
}

pub fn Refusals.lift_all(edit self, errands: [Errand]) {
  claim every errand: Errand {
    was = (old @stages).get(errand)
    @stages.get(errand) == if errands.has(errand) and was is not none { Stage.lifted } else { was }
  }

  for errand in errands { @lift(errand) }
}

// Recalls and returns the errands whose waits are over.
pub fn Refusals.recall(edit self, now: MonotonicTime) -> List<Errand> {
  claim every errand: Errand {
    if result.has(errand) {
      (old self).is_at(errand, :resting) and @is_at(errand, :recalled)
    } else {
      @stages.get(errand) == (old @stages).get(errand)
    }
  }

  due = @wait_ends.take_due(now)
  rested = due.filter(errand => @is_at(errand, :resting) and @waits[errand].until <= now)
  @move_all(rested, :recalled)
  rested
}

pub fn Refusals.cancel_recalls(edit self) {
  claim every errand: Errand {
    @stages.get(errand)
      == if (old self).is_at(errand, :recalled) { Stage.resting } else { (old @stages).get(errand) }
  }

  @move_all(@stages.keys().filter(errand => @is_at(errand, :recalled)), :resting)
}

fn Refusals.move_all(edit self, errands: [Errand], stage: Stage) {
  claim every errand: Errand {
    @stages.get(errand) == if errands.has(errand) { stage } else { (old @stages).get(errand) }
  }

  for errand in errands { @move(errand, stage) }
}

// Every change of stage is made here, which keeps the count. None forgets the errand.
fn Refusals.move(edit self, errand: Errand, to: Stage?) {
  claim @stages.get(errand) == to and @differs_only_in(old self, errand)

  from = if to is some(stage) { @stages.put(errand, stage) } else { @stages.swap_remove(errand) }
  if from?.is_set_aside() == true { @set_aside_count -= 1 }
  if to?.is_set_aside() == true { @set_aside_count += 1 }
}
