import error
import system { FakeDisk }
import ./code { Code }
import ./interest { Interest, Supplier }
import ./matching { Matched }
import ./outbox { Outbox }
import ./samples { bridge, codes, day, supplier }
import ./tender { Tender }
import ./words { Phrase }

with Fs, Disk, FileInfo, FileControl = FakeDisk.new()

fn append(entries: [Entry]) {
  (opened, _) = open("data")
  with wal.Wal = take opened {
    while_syncing(() => {
      for entry in entries { write(entry) }
      sync()
    })
  }
}

fn errand(name: Str) -> Errand { Errand { tender: "T-1", supplier: supplier(name) } }

test "a replay restores the interests, and what was sent, under way and waiting" {
  kept = Interest { supplier: supplier("ann"), name: "kept", regions: codes("uk") }
  dropped = Interest { supplier: supplier("bo"), name: "dropped" }
  suppliers = ["ann", "bo", "cy"].map(name => supplier(name))
  append([
    :change(:saved(kept)),
    :change(:saved(dropped)),
    :change(:published(Matched { tender: bridge(), suppliers })),
    :change(:removed(dropped.id())),
    :began(errand("ann")),
    :began(errand("bo")),
    :finished(errand("ann"), :delivered),
  ])

  (_, state) = open("data")
  expect state.index.interests.values() == [kept]
  expect Set.of(state.ledger.turns.keys()) == Set.of([errand("bo"), errand("cy")])
  expect state.ledger.is_sending(errand("bo")) and not state.ledger.is_sending(errand("cy"))
}

// Earlier releases had no short letters. If this were taken for one, its key would change.
test "a notice that began after a refusal is replayed as the whole tender" {
  ann = errand("ann")
  canceled = Tender { ..bridge(), version: 2, status: :canceled }
  append([
    :change(:published(Matched { tender: bridge(), suppliers: [ann.supplier] })),
    :began(ann),
    :finished(ann, :delivered),
    :change(:published(Matched { tender: canceled, suppliers: [] })),
    :began(ann),
    :finished(ann, :refused),
    :began(ann),
  ])

  var (_, state) = open("data")
  expect state.ledger.is_sending(ann)
  expect state.ledger.owed_notice(ann) == Notice { at: 1, since: none, is_match: false }
  state.ledger.finish(ann, :refused)
  expect state.ledger.short_notice(ann)?.since == 0
}

// If it were reworded, it would have a new key, and Ann could get it twice.
test "a change to a canceled tender keeps its wording if an earlier release began it" {
  ann = errand("ann")
  canceled = Tender { ..bridge(), version: 2, status: :canceled }
  moved = Tender { ..canceled, version: 3, deadline: day(40) }
  append([
    :change(:published(Matched { tender: bridge(), suppliers: [ann.supplier] })),
    :began(ann),
    :finished(ann, :delivered),
    :change(:published(Matched { tender: canceled, suppliers: [] })),
    :began(ann),
    :finished(ann, :delivered),
    :change(:published(Matched { tender: moved, suppliers: [] })),
  ])

  old_subject = "New deadline for tender T-1"
  new_subject = "Change to canceled tender T-1"
  title = ": Repaint the bridge"
  cases: List<(List<Entry>, Text)> = [
    ([], new_subject + title),
    ([:began(ann)], old_subject + title),
    ([:began_still_canceled(ann, false)], new_subject + title),
    ([:began(ann), :finished(ann, :refused), :began_short(ann)], old_subject),
    ([:began(ann), :finished(ann, :refused), :began_still_canceled(ann, true)], new_subject),
  ]

  (entries, subject) = each(cases)
  append(entries)
  var outbox = Outbox.new(open("data").1.ledger, day(0))
  expect outbox.take_next(day(0)) == ann
  letter = outbox.begin(ann, outbox.next_notice(ann))
  expect letter.subject == subject
  expect letter.text.contains("still canceled") == (subject == new_subject + title)
}

test "a journal that makes no sense is refused" {
  ann = errand("ann")
  append([
    each(
      Entry.began(ann),
      Entry.began_short(ann),
      Entry.began_still_canceled(ann, false),
      Entry.finished(ann, :delivered),
    ),
  ])
  expect open("data") fails error.Error { cause: :damaged, .. }
}

test "a journal that has a version twice is refused" {
  entry = Entry.change(:published(Matched { tender: bridge(), suppliers: [] }))
  append([entry, entry])
  expect open("data") fails error.Error { cause: :damaged, .. }
}

test "a journal is refused if it has a request twice, or a pick that couldn't have been made" {
  published = Entry.change(:published(Matched { tender: bridge(), suppliers: [supplier("ann")] }))
  pick = Pick { tender: "T-1", version: 1, suppliers: [supplier("bo")] }
  append([published, :caught_up(Request { id: "C-1" }, [pick])])
  expect open("data").1.ledger.turns.keys() == [errand("ann"), errand("bo")]

  other = Pick { ..pick, suppliers: [supplier("cy")] }
  append([
    each(
      Entry.caught_up(Request { id: "C-1" }, []),
      Entry.caught_up(Request { id: "C-2" }, [pick]),
      Entry.caught_up(Request { id: "C-2" }, [Pick { ..other, tender: "T-2" }]),
      Entry.caught_up(Request { id: "C-2" }, [Pick { ..other, version: 2 }]),
    ),
  ])

  expect open("data") fails error.Error { cause: :damaged, .. }
}

// If one were refused now, no run could open a journal that has it.
test "an excluded phrase that an earlier release saved is still read" {
  saved = each("\u{fe0f}", "\u{301}", "\u{3164}", "\u{fe0f} \u{fe0f}", "\u{fe0f}asbestos")
  phrase = Phrase.read(saved) else panic("it was accepted then")
  interest = Interest { supplier: supplier("ann"), name: "mine", excluded_words: [phrase] }
  append([:change(:saved(interest))])

  (_, state) = open("data")
  expect state.index.interests.values() == [interest]
  expect state.index.matches(bridge()).size == 1
}

test "a code is the same after it has been saved" (text: Text) {
  if Code.read(text) is some(code) { expect Code.read("{code}") == code }
}

// If one didn't read back, no later run could open the journal.
test "every form of address is the same after it has been saved" {
  local = each("Ann", "A.B+Tag", "O'Neil", "A..B", "A/B")
  domain = each("Example.COM", "XN--Bcher-kva.example", "[192.0.2.1]", "[IPv6:2001:DB8::1]")
  address = Supplier.read("{local}@{domain}") else panic("that's an address")
  interest = Interest { supplier: address, name: "mine" }
  append([:change(:saved(interest))])

  (_, state) = open("data")
  expect state.index.interests.values() == [interest]
}
