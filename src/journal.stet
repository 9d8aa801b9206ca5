// The worker's memory: a log of all that has happened, which is replayed at each start.
import bytes { Bytes }
import error
import tasks
import server/wal
import ./dossier { Notice, Outcome }
import ./index { Index }
import ./ledger { Errand, Ledger }
import ./matching { Change }
import ./request { Pick, Request }

pub type Entry =
  | change(Change)  // A tender is saved with its matches, so a replay doesn't search again.
  | began(Errand)   // Which notice it was follows from the entries before this one.
  | finished(Errand, Outcome)
  | began_short(Errand)  // Only the run knew that a short notice was next, and not the whole.
  | caught_up(Request, List<Pick>)  // One entry has all the picks, so a crash keeps all or none.
  // A letter that `began` or `began_short` never says that its tender is still canceled.
  | began_still_canceled(Errand, is_short: Bool)

pub Entry is Bytes { is_saved = true }

// Returns the entry from which a replay gets the same notice.
pub fn Entry.for_beginning(errand: Errand, notice: Notice) -> Entry {
  if notice.says_still_canceled { return :began_still_canceled(errand, notice.is_short) }
  if notice.is_short { :began_short(errand) } else { :began(errand) }
}

// Returns the notice that one of the three `began` entries stands for, or none if there can't be
// one.
//
// Earlier releases only had `began` and `began_short`. A notice that one of them began has to keep
// its old wording, or it would have a new key, and could be delivered twice.
fn Entry.notice_begun(self, ledger: Ledger, errand: Errand) -> Notice? {
  spec next = match self {
    :began_short(_) | :began_still_canceled(_, true) => ledger.short_notice(errand)
    else => ledger.owed_notice(errand)
  }

  claim result
    == if self is :began_still_canceled(_, _) or ledger.is_sending(errand) {
      next
    } else {
      next.map(notice => Notice { ..notice, says_still_canceled: false })
    }

  is_short = self is :began_short(_) | :began_still_canceled(_, true)
  notice = try if is_short { ledger.short_notice(errand) } else { ledger.owed_notice(errand) }
  needs_old_wording = notice.says_still_canceled
    and self is not :began_still_canceled(_, _)
    and not ledger.is_sending(errand)
  if needs_old_wording { notice.in_old_wording() } else { notice }
}

pub data Recovered { index: Index, ledger: Ledger }

// Creates the folder if it's missing, and keeps other workers out of it. Use the log as `wal.Wal`,
// inside `while_syncing`.
pub fn open(folder: Path) -> (wal.Writer, Recovered) {
  var state = Recovered { index: Index.new(), ledger: Ledger.new() }
  var log = wal.open(folder, "journal", record => {
    bytes.try_decode<Entry>(record) is some(entry) and state.replay(entry)
  })

  // No tender is ever forgotten, so a snapshot would be about as large as the log.
  log.disable_checkpoints()
  (log, state)
}

// Returns false if the entry can't have followed the earlier ones.
fn Recovered.replay(edit self, entry: Entry) -> Bool {
  claim match entry {
    :change(:saved(interest)) => result and @index.interests.get(interest.id()) == interest
    :change(:removed(id)) => result and not @index.interests.has(id)
    :change(:published(matched)) => result == ((old @ledger).compare(matched.tender) is :newer)
      and (not result or @ledger.records(old @ledger, matched.tender, matched.suppliers))
    :change(:declined(decline)) =>
      result and @ledger.records_decline(old @ledger, Errand.of(decline))
    :began(errand)
      | :began_short(errand)
      | :began_still_canceled(errand, _) => @ledger.changes_only_contact(old @ledger, errand)
        and match entry.notice_begun(old @ledger, errand) {
          some(notice) => result and @ledger.has_begun(errand, notice)
          none => not result
        }
    :finished(errand, outcome) => result == (old @ledger).is_sending(errand)
      and (not result or @ledger.contact(errand)?.outcome == outcome)
      and @ledger.changes_only_contact(old @ledger, errand)
    :caught_up(request, picks) => result == (old @ledger).can_catch_up(request, picks)
      and (not result or @ledger.records_request(old @ledger, request))
      and (not result or @ledger.records_picks(old @ledger, picks))
  }

  match entry {
    :change(:saved(interest)) => @index.save(interest)
    :change(:removed(id)) => @index.remove(id)
    :change(:published(matched)) => {
      if @ledger.compare(matched.tender) is not :newer { return false }
      _ = @ledger.publish(matched.tender, matched.suppliers)
    }
    :change(:declined(decline)) => @ledger.decline(Errand.of(decline))
    :began(errand) | :began_short(errand) | :began_still_canceled(errand, _) => {
      notice = entry.notice_begun(@ledger, errand) else return false
      @ledger.begin(errand, notice)
    }
    :finished(errand, outcome) => {
      if not @ledger.is_sending(errand) { return false }
      @ledger.finish(errand, outcome)
    }
    :caught_up(request, picks) => {
      if not @ledger.can_catch_up(request, picks) { return false }
      @ledger.catch_up(request, picks)
    }
  }

  true
}

// Runs `work` beside the task that syncs the log, and then closes the log.
pub fn while_syncing<R, E>(work: fn() -> R fails E) -> R fails E {
  tasks.cancel_when(work, () => wal.run_writer(_ => false, _ => true))
}

// Make the change in memory only if this succeeds, and before the next wait.
pub fn write(entry: Entry) {
  claim if succeeds {
    any wal.write(record) returned _ { record == bytes.encode(entry) }
  }

  _ = wal.write(bytes.encode(entry)) catch e { fail error.other("can't write the journal: {e}") }
}

// Waits until all that has been written would survive a power failure.
pub fn sync() {
  claim if succeeds {
    any wal.wait_synced(seq) returned is_synced {
      is_synced and last wal.last_seq returned newest and seq == newest
    }
  }

  if not wal.wait_synced(wal.last_seq()) { fail error.other("can't sync the journal to disk") }
}
