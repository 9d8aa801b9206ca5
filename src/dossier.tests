import ./samples { bridge, day, supplier }

fn ann() -> Supplier { supplier("ann") }

fn bo() -> Supplier { supplier("bo") }

fn postponed(version: tender.Version, to: u8) -> Tender {
  Tender { ..bridge(), version, deadline: day(to) }
}

// Begins and returns the notice that's owed, if there is one.
fn Dossier.begin_owed(edit self, supplier: Supplier) -> Notice? {
  notice = try @owed_to(supplier)
  @begin(supplier, notice)
  notice
}

fn told_to_ann() -> Dossier {
  var dossier = Dossier.new(bridge(), [ann()])
  expect dossier.begin_owed(ann()) == Notice { at: 0, since: none, is_match: true }
  dossier.finish(ann(), :delivered)
  dossier
}

test "nothing is owed to someone who has been told, or who doesn't match" {
  dossier = told_to_ann()
  expect dossier.owed_to(ann()) is none and dossier.owed_to(bo()) is none
}

test "a newcomer is owed the whole tender, and a past match what changed" {
  var dossier = told_to_ann()
  dossier.amend(postponed(2, 40), [bo()])
  expect dossier.owed_to(bo()) == Notice { at: 1, since: none, is_match: true }
  expect dossier.owed_to(ann()) == Notice { at: 1, since: 0, is_match: false }
}

test "someone who stops matching before they're told is never told" {
  var dossier = Dossier.new(bridge(), [ann()])
  dossier.amend(Tender { ..bridge(), version: 2, status: :canceled }, [])
  expect dossier.begin_owed(ann()) is none
}

test "a notice that's under way is finished before the cancellation follows it" {
  var dossier = Dossier.new(bridge(), [ann()])
  first = dossier.begin_owed(ann())
  dossier.amend(Tender { ..bridge(), version: 2, status: :canceled }, [])
  expect dossier.begin_owed(ann()) == first
  dossier.finish(ann(), :delivered)
  expect dossier.begin_owed(ann()) == Notice { at: 1, since: 0, is_match: false }
}

test "amendments that arrive before a supplier's turn are merged, and may cancel out" {
  var dossier = told_to_ann()
  dossier.amend(postponed(2, 40), [ann()])
  dossier.amend(postponed(3, 50), [ann()])
  expect dossier.owed_to(ann()) == Notice { at: 2, since: 0, is_match: true }
  dossier.amend(Tender { ..bridge(), version: 4 }, [ann()])
  expect dossier.owed_to(ann()) is none
}

test "after a refusal, the whole tender is owed" {
  var dossier = told_to_ann()
  dossier.amend(postponed(2, 40), [ann()])
  _ = dossier.begin_owed(ann())
  dossier.finish(ann(), :refused)
  dossier.amend(Tender { ..bridge(), version: 3 }, [])
  expect dossier.owed_to(ann()) == Notice { at: 2, since: none, is_match: false }
}

test "only a higher version is newer" {
  var dossier = told_to_ann()
  dossier.amend(postponed(3, 40), [])
  expect dossier.compare(postponed(4, 40)) is :newer
  expect dossier.compare(postponed(3, 40)) is :repeated and dossier.compare(bridge()) is :repeated
  expect dossier.compare(postponed(2, 40)) is :outdated
  expect dossier.compare(postponed(3, 41)) is :conflicting
}

fn canceled(version: tender.Version) -> Tender { Tender { ..bridge(), version, status: :canceled } }

test "someone who declines before their first notice begins is never owed one" {
  var dossier = Dossier.new(bridge(), [ann(), bo()])
  dossier.decline(ann())
  expect dossier.owed_suppliers() == [bo()]
  dossier.amend(postponed(2, 40), [ann(), bo()])
  expect dossier.owed_suppliers() == [bo()]
  expect Dossier.new(bridge(), [ann(), bo()], Set.of([ann()])).owed_suppliers() == [bo()]
}

test "someone who was told and declines is only owed a cancellation or a new deadline" {
  var dossier = told_to_ann()
  dossier.amend(Tender { ..bridge(), version: 2, title: "Paint" }, [ann()])
  dossier.decline(ann())
  expect dossier.owed_to(ann()) is none
  dossier.amend(each(postponed(3, 40), postponed(3, 20), canceled(3)), [ann()])
  expect dossier.owed_to(ann()) == Notice { at: 2, since: 0, is_match: false, is_declined: true }
}

test "after a decline, a reopening is only owed if it has a new deadline" {
  var dossier = told_to_ann()
  dossier.decline(ann())
  dossier.amend(canceled(2), [])
  _ = dossier.begin_owed(ann())
  dossier.finish(ann(), :delivered)
  dossier.amend(postponed(3, 30), [ann()])
  expect dossier.owed_to(ann()) is none
  dossier.amend(postponed(4, 40), [ann()])
  expect dossier.owed_to(ann())?.since == 1
}

test "a decline leaves a notice that's under way as it is, and only a delivery tells the supplier" {
  var dossier = Dossier.new(bridge(), [ann()])
  first = dossier.begin_owed(ann())
  dossier.decline(ann())
  expect dossier.begin_owed(ann()) == first

  outcome = each(Outcome.all)
  dossier.finish(ann(), outcome)
  expect dossier.owed_to(ann()) is none
  dossier.amend(canceled(2), [])
  expect (dossier.owed_to(ann()) is not none) == (outcome is :delivered)
}
