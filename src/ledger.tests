import ./samples { bridge, day, supplier }

fn Ledger.add(edit self, id: Str, version: tender.Version, deadline: u8, names: Str) {
  published = Tender { ..bridge(), id: "T-{id}", version, deadline: day(deadline) }
  _ = @publish(published, names.words().map(name => supplier(name)))
}

// Delivers all that's owed, and returns the order, as in "1:ann 2:bo".
fn Ledger.deliver_all(edit self, today: u8 = 0) -> Text {
  errands = @turns.keys().sorted_by(errand => @rank(errand, day(today)) else panic("it's owed"))
  for errand in errands {
    @begin(errand, @owed_notice(errand) else panic("it's owed"))
    @finish(errand, :delivered)
  }

  expect @turns.is_empty()
  errands.map(errand => "{errand.tender[2..]}:{errand.supplier.address.cut('@').0}").join(" ")
}

test "near deadlines go first, and suppliers take turns within a tender" {
  var ledger = Ledger.new()
  ledger.add("1", 1, 30, "ann bo")
  ledger.add("2", 1, 10, "ann bo")
  ledger.add("3", 1, 30, "ann bo")
  expect ledger.deliver_all() == "2:bo 2:ann 1:ann 1:bo 3:ann 3:bo"
}

test "a postponement is due by the old deadline, but only for those who know that one" {
  var ledger = Ledger.new()
  ledger.add("1", 1, 5, "ann")
  _ = ledger.deliver_all()
  ledger.add("2", 1, 20, "cy")
  ledger.add("1", 2, 60, "bo")
  expect ledger.deliver_all() == "1:ann 2:cy 1:bo"
}

test "a closed tender waits for open ones, unless its deadline has been extended" {
  var ledger = Ledger.new()
  ledger.add("1", 1, 5, "ann")
  _ = ledger.deliver_all()
  ledger.add("2", 1, 3, "ann")
  ledger.add("3", 1, 20, "ann")
  ledger.add("1", 2, 60, "ann")
  expect ledger.deliver_all(today: 10) == "1:ann 3:ann 2:ann"
}

test "an amendment keeps the turns of those who wait, and drops those who no longer match" {
  var ledger = Ledger.new()
  ledger.add("1", 1, 30, "ann bo cy")
  ledger.add("1", 2, 31, "al ann cy")
  expect ledger.deliver_all() == "1:ann 1:cy 1:al"
}

test "amendments don't use up anyone's turn to hear of a new tender first" {
  var ledger = Ledger.new()
  for (id, expected) in [("1", "1:ann 1:bo"), ("2", "2:bo 2:ann")] {
    ledger.add(id, 1, 30, "ann bo")
    expect ledger.deliver_all() == expected
    ledger.add(id, 2, 31, "ann bo")
    expect ledger.deliver_all() == expected
  }
}

// Each pick is a tender's number and some names.
fn Ledger.add_request(edit self, id: Str, picked: [(Str, Str)]) {
  request = Request { id }
  picks = picked.map(((number, names)) => Pick {
    tender: "T-{number}",
    version: @dossiers["T-{number}"].latest().version,
    suppliers: names.words().map(name => supplier(name)),
  })

  if not @can_catch_up(request, picks) { panic("the ledger can't take that request") }
  @catch_up(request, picks)
}

test "those whom a request picks go by deadline, behind those who wait, and take turns to be first" {
  var ledger = Ledger.new()
  ledger.add("1", 1, 10, "")
  ledger.add("2", 1, 20, "zed")
  ledger.add("3", 1, 15, "zed")
  ledger.add_request("C-1", [("1", "ann bo"), ("2", "ann bo")])
  ledger.add("4", 1, 30, "ann bo cy")
  expect ledger.deliver_all() == "1:ann 1:bo 3:zed 2:zed 2:bo 2:ann 4:cy 4:ann 4:bo"
}

test "an amendment drops a pick that no longer matches, and a later request can pick it again" {
  var ledger = Ledger.new()
  ledger.add("1", 1, 30, "")
  ledger.add_request("C-1", [("1", "ann bo")])
  ledger.add("1", 2, 31, "bo")
  expect ledger.deliver_all() == "1:bo"
  ledger.add_request("C-2", [("1", "ann")])
  expect ledger.deliver_all() == "1:ann"
}

fn Ledger.add_decline(edit self, id: Str, name: Str) {
  @decline(Errand { tender: "T-{id}", supplier: supplier(name) })
}

test "a decline drops just that letter, and the others keep their order" {
  var ledger = Ledger.new()
  ledger.add("1", 1, 30, "ann bo cy di")
  ledger.add("2", 1, 31, "ann bo")
  ledger.add_decline("1", "bo")
  ledger.add_decline("1", "bo")
  ledger.add_decline("1", "zed")
  expect ledger.deliver_all() == "1:ann 1:cy 1:di 2:bo 2:ann"
}

test "a decline from before a tender is published holds for all its versions, and for requests" {
  var ledger = Ledger.new()
  ledger.add_decline("1", "ann")
  ledger.add("1", 1, 30, "ann bo")
  ledger.add("1", 2, 31, "ann bo")
  ledger.add("10", 1, 40, "ann")
  expect ledger.deliver_all() == "1:bo 10:ann"

  pick = Pick { tender: "T-1", version: 2, suppliers: [supplier("ann")] }
  expect not ledger.can_catch_up(Request { id: "C-1" }, [pick])
}

test "a new deadline that's waiting keeps its turn after a decline" {
  var ledger = Ledger.new()
  ledger.add("1", 1, 30, "ann bo")
  _ = ledger.deliver_all()
  ledger.add("1", 2, 40, "ann bo")
  ledger.add_decline("1", "ann")
  expect ledger.deliver_all() == "1:ann 1:bo"
}
