// These tests run `match` on feeds with catch-up requests and declines.
import server/scenarios { CommandResult }
import ./interest { Interest }
import ./samples {
  anything, codes, decline_line, feed_line, interest_line, noon, phrase, removal_line, request_line,
  tender_line,
}
import ./tender { Tender }
import ./tool { run_tool }

with scenarios

fn run_match(lines: [Text]) -> CommandResult { run_tool("match", lines.join("")) }

fn repairs(
  id: Str,
  version: tender.Version,
  categories: Str = "works/roads",
  deadline: Str = "2091-05-01",
) -> Tender {
  Tender { id, version, title: "Repairs", categories: codes(categories), deadline: noon(deadline) }
}

fn any_tender(name: Str) -> Text { feed_line(:interest(anything(name))) }

fn in_wales(id: Str, deadline: Str) -> Tender {
  Tender { ..repairs(id, 1, "works", deadline), value: 500, regions: codes("uk/wales") }
}

// Each row is a request's id or a dash, a tender's id and version, and the suppliers' names.
fn output(rows: Str) -> Text {
  rows.split(';')
    .map(row => {
      words = row.words().list()
      request = if words[0] == "-" { "" } else { `"catch_up":"` + words[0] + `",` }
      addresses = words[3..].map(name => "\"{name}@example.com\"").join(",")
      "\{{request}\"tender\":\"{words[1]}\",\"version\":{words[2]},\"suppliers\":[{addresses}]\}\n"
    })
    .join("")
}

test "a request lists the open tenders that a supplier missed, nearest first and only once" {
  ended = run_match([
    tender_line(repairs("T-1", 1, "works/roads", "2091-05-01")),
    tender_line(repairs("T-2", 1, "works/buildings", "2091-04-01")),
    tender_line(repairs("T-3", 1, "services", "2091-03-01")),
    tender_line(repairs("T-4", 1, "works", "2020-03-01")),
    tender_line(Tender { ..repairs("T-5", 1, "works", "2091-03-01"), title: "Remove asbestos" }),
    feed_line(:interest(Interest {
      ..anything("ann"),
      categories: codes("works"),
      excluded_words: [phrase("asbestos")],
    })),
    interest_line("ann", "works/roads"),
    interest_line("bo", "works"),
    tender_line(repairs("T-6", 1, "works", "2091-02-01")),
    request_line("C-1", "ann"),
    request_line("C-2", "ann"),
    request_line("C-3", "zed"),
    tender_line(repairs("T-7", 1, "works", "2091-01-01")),
  ])

  expect ended == CommandResult {
    stdout: output("- T-1 1; - T-2 1; - T-3 1; - T-4 1; - T-5 1; - T-6 1 ann bo")
      + output("C-1 T-2 1 ann; C-1 T-1 1 ann; - T-7 1 ann bo"),
  }
}

test "a request goes by the latest versions, and not by lines that run would skip or reject" {
  ended = run_match([
    tender_line(repairs("T-1", 1, "works", "2091-01-01")),
    tender_line(Tender { ..repairs("T-1", 2, "works", "2091-01-01"), status: :canceled }),
    tender_line(repairs("T-2", 1, "works", "2091-02-01")),
    tender_line(repairs("T-2", 2, "services", "2091-02-01")),
    tender_line(repairs("T-3", 3, "works", "2091-03-01")),
    tender_line(repairs("T-3", 2, "services", "2091-03-01")),
    tender_line(repairs("T-4", 1, "works", "2020-04-01")),
    tender_line(repairs("T-4", 2, "works", "2091-04-01")),
    tender_line(Tender { ..repairs("T-5", 1, "works", "2091-05-01"), status: :canceled }),
    tender_line(repairs("T-5", 2, "works", "2091-05-01")),
    tender_line(repairs("T-6", 1, "services", "2091-06-01")),
    interest_line("ann", "works"),
    tender_line(repairs("T-6", 1, "works", "2091-06-01")),
    tender_line(repairs("T-3", 3, "works", "2091-03-01")),
    request_line("C-1", "ann"),
  ])

  expect ended == CommandResult {
    stdout: output("- T-1 1; - T-1 2; - T-2 1; - T-2 2; - T-3 3; - T-3 2; - T-4 1; - T-4 2")
      + output("- T-5 1; - T-5 2; - T-6 1; - T-6 1 ann; - T-3 3 ann")
      + output("C-1 T-3 3 ann; C-1 T-4 2 ann; C-1 T-5 2 ann"),
  }
}

test "a limit pages through the tenders that close after a time, with ties in the ids' order" {
  ended = run_match([
    `{"type":"tender","id":"T-9","version":1,"title":"Repairs","categories":["works"],`
      + `"deadline":"2091-05-01T11:00:00-01:00"}`
      + "\n",
    `{"type":"tender","id":"T-10","version":1,"title":"Repairs","categories":["works"],`
      + `"deadline":"2091-05-01T14:00:00+02:00"}`
      + "\n",
    `{"type":"tender","id":"T-2","version":1,"title":"Repairs","categories":["works"],`
      + `"deadline":"2091-04-01T12:00:01Z"}`
      + "\n",
    tender_line(repairs("T-3", 1, "works", "2091-04-01")),
    tender_line(repairs("T-4", 1, "works", "2091-06-01")),
    tender_line(repairs("T-5", 1, "works", "2020-06-01")),
    interest_line("ann", "works"),
    request_line("C-1", "ann", limit: 2, closes_after: noon("2091-04-01")),
    request_line("C-2", "ann", limit: 1, closes_after: noon("2091-04-01")),
    request_line("C-3", "ann", limit: 5, closes_after: noon("2019-01-01")),
  ])

  expect ended == CommandResult {
    stdout: output("- T-9 1; - T-10 1; - T-2 1; - T-3 1; - T-4 1; - T-5 1")
      + output("C-1 T-2 1 ann; C-1 T-10 1 ann; C-2 T-9 1 ann; C-3 T-3 1 ann; C-3 T-4 1 ann"),
  }
}

test "in a request for everyone, each has their own limit, and an earlier version's listing counts" {
  ended = run_match([
    feed_line(:interest(Interest { ..anything("bo"), categories: codes("works/roads") })),
    tender_line(repairs("T-1", 1, "works/roads", "2091-01-01")),
    tender_line(repairs("T-1", 2, "works/buildings", "2091-01-01")),
    tender_line(repairs("T-2", 1, "works/buildings", "2091-02-01")),
    tender_line(Tender { ..repairs("T-3", 1, "works/buildings", "2091-03-01"), value: 500 }),
    feed_line(:interest(Interest {
      ..anything("cy"),
      categories: codes("works"),
      max_value: 499.99,
    })),
    feed_line(:interest(Interest { ..anything("bo"), categories: codes("works") })),
    interest_line("ann", "works"),
    interest_line("di", "works"),
    removal_line("di", "works"),
    request_line("C-1", limit: 1),
    request_line("C-2"),
  ])

  expect ended == CommandResult {
    stdout: output("- T-1 1 bo; - T-1 2; - T-2 1; - T-3 1")
      + output("C-1 T-1 2 ann cy; C-1 T-2 1 bo; C-2 T-2 1 ann cy; C-2 T-3 1 ann bo"),
  }
}

test "a repeated request prints nothing, and a conflicting or invalid one is reported" {
  ended = run_match([
    tender_line(repairs("T-1", 1, "works", "2091-01-01")),
    tender_line(repairs("T-2", 1, "works", "2091-02-01")),
    request_line("C-1", "ann"),
    interest_line("ann", "works"),
    `{"type":"catch_up","id":"C-1","supplier":"ANN@example.com"}` + "\n",
    request_line("C-1"),
    `{"type":"catch_up","id":"C-2","supplier":"ann@example.com","limit":0}` + "\n",
    `{"type":"catch_up","id":" ","supplier":"ann@example.com"}` + "\n",
    `{"type":"catch_up","id":"C-3","supplier":"ann@example.com","name":"main"}` + "\n",
    request_line("C-2", "ann", limit: 1),
    request_line("C-2", "ann", limit: 1),
    request_line("T-1", "ann"),
  ])

  expect ended.exit_code == 1
    and ended.stdout == output("- T-1 1; - T-2 1; C-2 T-1 1 ann; T-1 T-2 1 ann")
  expect ended.stderr.lines().map(line => line.cut(':').0).sorted()
    == [`catch-up "C-1"`, "line 7 is invalid", "line 8 is invalid", "line 9 is invalid"]
}

test "other terms alone make the exit code 1, and another time zone doesn't" {
  (again, exit_code) = each(
    (`{"type":"catch_up","id":"C-1","closes_after":"2091-01-01T14:00:00+02:00"}`, u8(0)),
    (`{"type":"catch_up","id":"C-1","closes_after":"2091-01-01T14:00:00Z"}`, u8(1)),
    (`{"type":"catch_up","id":"C-1","closes_after":"2091-01-01T12:00:00Z","limit":1}`, u8(1)),
  )

  first = request_line("C-1", closes_after: noon("2091-01-01"))
  expect run_match([first, again + "\n"]).exit_code == exit_code
}

test "from a decline on, the supplier isn't listed for that tender, whatever their interests" {
  ended = run_match([
    interest_line("ann", "works"),
    interest_line("ann", "works/roads"),
    any_tender("bo"),
    tender_line(repairs("T-1", 1)),
    decline_line("ann", "T-1"),
    tender_line(Tender { ..repairs("T-1", 2), value: 5000 }),
    tender_line(repairs("T-2", 1)),
    decline_line("bo", "T-1"),
    tender_line(Tender { ..repairs("T-1", 3), value: 6000 }),
  ])

  expect ended
    == CommandResult { stdout: output("- T-1 1 ann bo; - T-1 2 bo; - T-2 1 ann bo; - T-1 3") }
}

test "a decline may come first or twice, and ignores the case of the address but not of the id" {
  ended = run_match([
    decline_line("ann", "T-1").replace("ann", "ANN"),
    if each(false, true) { decline_line("ann", "T-1") } else { "" },
    decline_line("bo", "t-1"),
    decline_line("cy", "T-1"),
    any_tender("ann"),
    any_tender("bo"),
    tender_line(repairs("T-1", 1)),
    tender_line(repairs("t-1", 1)),
    tender_line(repairs("T-10", 1)),
  ])

  expect ended == CommandResult { stdout: output("- T-1 1 bo; - t-1 1 ann; - T-10 1 ann bo") }
}

test "a decline outlasts changes to the supplier's interests" {
  ended = run_match([
    interest_line("ann", "services"),
    any_tender("bo"),
    tender_line(repairs("T-1", 1)),
    decline_line("ann", "T-1"),
    removal_line("ann", "services"),
    interest_line("ann", "works"),
    tender_line(Tender { ..repairs("T-1", 2), description: "Includes drains" }),
    request_line("C-1", "ann"),
    tender_line(repairs("T-2", 1)),
  ])

  expect ended == CommandResult { stdout: output("- T-1 1 bo; - T-1 2 bo; - T-2 1 ann bo") }
}

test "a request doesn't pick a declined tender, or count it toward a limit" {
  ended = run_match([
    tender_line(repairs("T-1", 1, "works/roads", "2091-01-01")),
    tender_line(repairs("T-2", 1, "works/roads", "2091-02-01")),
    tender_line(repairs("T-3", 1, "works/roads", "2091-03-01")),
    any_tender("ann"),
    any_tender("bo"),
    decline_line("ann", "T-1"),
    request_line("C-1", limit: 1),
    decline_line("bo", "T-3"),
    request_line("C-2"),
  ])

  expect ended == CommandResult {
    stdout: output("- T-1 1; - T-2 1; - T-3 1")
      + output("C-1 T-1 1 bo; C-1 T-2 1 ann; C-2 T-2 1 bo; C-2 T-3 1 ann"),
  }
}

test "an invalid decline is reported and skipped" {
  ended = run_match([
    any_tender("ann"),
    any_tender("bo"),
    `{"type":"decline","supplier":"ann@example.com"}` + "\n",
    `{"type":"decline","tender":"T-1"}` + "\n",
    `{"type":"decline","supplier":"ann@example.com","tender":" "}` + "\n",
    `{"type":"decline","supplier":"ann","tender":"T-1"}` + "\n",
    `{"type":"decline","supplier":"ann@example.com","tender":"T-1","reason":"busy"}` + "\n",
    `{"type":"decline","supplier":"bo@example.com","tender":"T-1"}` + "\n",
    tender_line(repairs("T-1", 1)),
  ])

  expect ended.exit_code == 1 and ended.stdout == output("- T-1 1 ann")
  expect ended.stderr.lines().map(line => copy line.cut(':').0)
    == [3, 4, 5, 6, 7].map(number => "line {number} is invalid")
}

test "a declined tender isn't listed even on a line that run would skip" {
  ended = run_match([
    any_tender("ann"),
    tender_line(repairs("T-1", 2)),
    decline_line("ann", "T-1"),
    tender_line(repairs("T-1", 1)),
  ])
  expect ended == CommandResult { stdout: output("- T-1 2 ann; - T-1 1") }
}

test "a limit counts a tender once, however many of a supplier's interests it matches" {
  ended = run_match([
    tender_line(repairs("T-1", 1, "works/roads", "2091-05-04")),
    tender_line(repairs("T-2", 1, "works/roads goods/food", "2091-05-01")),
    tender_line(repairs("T-3", 1, "goods/food", "2091-05-02")),
    tender_line(repairs("T-4", 1, "works/roads", "2091-05-03")),
    interest_line("ann", "works"),
    interest_line("ann", "goods"),
    interest_line("bo", "works"),
    request_line("C-1", limit: 2),
    request_line("C-2", limit: 1),
  ])

  expect ended == CommandResult {
    stdout: output("- T-1 1; - T-2 1; - T-3 1; - T-4 1")
      + output("C-1 T-2 1 ann bo; C-1 T-3 1 ann; C-1 T-4 1 bo; C-2 T-4 1 ann; C-2 T-1 1 bo"),
  }
}

test "a limit isn't used up by a tender that doesn't match, was listed or was declined" {
  ended = run_match([
    any_tender("di"),
    tender_line(Tender { ..in_wales("T-1", "2091-05-01"), title: "Asbestos removal" }),
    removal_line("di", "main"),
    tender_line(in_wales("T-2", "2091-05-02")),
    tender_line(Tender { ..in_wales("T-3", "2091-05-03"), value: 5000 }),
    tender_line(Tender { ..in_wales("T-4", "2091-05-04"), regions: codes("uk/scotland") }),
    feed_line(:interest(Interest { ..anything("ann"), excluded_words: [phrase("asbestos")] })),
    feed_line(:interest(Interest { ..anything("bo"), min_value: 1000 })),
    feed_line(:interest(Interest { ..anything("cy"), regions: codes("uk/scotland") })),
    any_tender("di"),
    any_tender("ed"),
    decline_line("ed", "T-1"),
    decline_line("ed", "T-2"),
    any_tender("fay"),
    request_line("C-1", limit: 1),
  ])

  expect ended == CommandResult {
    stdout: output("- T-1 1 di; - T-2 1; - T-3 1; - T-4 1")
      + output("C-1 T-1 1 fay; C-1 T-2 1 ann di; C-1 T-3 1 bo ed; C-1 T-4 1 cy"),
  }
}

test "a limit breaks ties by the ids' bytes, across categories" {
  ended = run_match([
    tender_line(repairs("T-9", 1, "works/roads", "2091-05-01")),
    tender_line(repairs("t-1", 1, "goods/food", "2091-05-01")),
    tender_line(repairs("T-10", 1, "goods/food", "2091-05-01")),
    tender_line(repairs("T-2", 1, "works/roads", "2091-05-01")),
    any_tender("ann"),
    interest_line("bo", "works"),
    request_line("C-1", limit: 1),
    request_line("C-2", limit: 2),
    request_line("C-3", limit: 2),
  ])

  expect ended == CommandResult {
    stdout: output("- T-9 1; - t-1 1; - T-10 1; - T-2 1; C-1 T-10 1 ann; C-1 T-2 1 bo")
      + output("C-2 T-2 1 ann; C-2 T-9 1 ann bo; C-3 t-1 1 ann"),
  }
}

test "a limit goes by the deadlines as amendments have left them" {
  ended = run_match([
    tender_line(repairs("T-1", 1, "works", "2091-05-01")),
    tender_line(repairs("T-2", 1, "works", "2091-05-02")),
    tender_line(repairs("T-3", 1, "works", "2091-05-03")),
    tender_line(repairs("T-4", 1, "works", "2091-05-04")),
    any_tender("ann"),
    request_line("C-1", limit: 1),
    removal_line("ann", "main"),
    tender_line(Tender { ..repairs("T-2", 2, "works", "2091-05-02"), status: :canceled }),
    tender_line(repairs("T-3", 2, "works", "2091-05-09")),
    tender_line(repairs("T-1", 2, "works", "2091-05-08")),
    any_tender("ann"),
    any_tender("bo"),
    request_line("C-2", limit: 2),
  ])

  expect ended == CommandResult {
    stdout: output("- T-1 1; - T-2 1; - T-3 1; - T-4 1; C-1 T-1 1 ann; - T-2 2; - T-3 2; - T-1 2")
      + output("C-2 T-4 1 ann bo; C-2 T-1 2 bo; C-2 T-3 2 ann"),
  }
}

test "a limit isn't used up by a tender that closes too soon, and may be far above the picks" {
  ended = run_match([
    tender_line(repairs("T-0", 1, "works", "2020-05-01")),
    tender_line(repairs("T-1", 1, "works", "2091-05-01")),
    tender_line(repairs("T-2", 1, "works", "2091-05-02")),
    tender_line(repairs("T-3", 1, "works", "2091-05-03")),
    any_tender("ann"),
    interest_line("bo", "goods"),
    `{"type":"catch_up","id":"C-1","limit":1,"closes_after":"2091-05-02T13:00:00+01:00"}` + "\n",
    request_line("C-2", limit: 1),
    request_line("C-3", limit: 1000000),
  ])

  expect ended == CommandResult {
    stdout: output("- T-0 1; - T-1 1; - T-2 1; - T-3 1")
      + output("C-1 T-3 1 ann; C-2 T-1 1 ann; C-3 T-2 1 ann"),
  }
}
