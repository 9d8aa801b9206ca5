// These tests run `match` on feeds with catch-up requests and declines.
import server/scenarios { CommandResult, run_command }
import ./main
import ./samples { decline_line, interest_line, removal_line }

with scenarios

fn run_match(lines: [Text]) -> CommandResult {
  var ended = CommandResult {}
  scenarios.run(main.main, autostart: false, () => {
    ended = run_command("match", input: lines.join(""))
  })

  ended
}

fn tender(id: Str, version: Int, category: Str, deadline: Str, more: Str = "") -> Text {
  time = if deadline.contains("T") { copy deadline } else { "{deadline}T12:00:00Z" }
  `{"type":"tender","title":"Repairs","id":"`
    + id
    + `","version":`
    + "{version}"
    + `,"categories":["`
    + category
    + `"],"deadline":"`
    + time
    + `"`
    + more
    + "\}\n"
}

fn interest(name: Str, fields: Str) -> Text {
  `{"type":"interest","name":"main","supplier":"` + name + `@example.com",` + fields + "\}\n"
}

fn catch_up(id: Str, fields: Str = "") -> Text {
  `{"type":"catch_up","id":"` + id + `"` + fields + "\}\n"
}

const for_ann = `,"supplier":"ann@example.com"`

// Each row is a request's id or a dash, a tender's id and version, and the suppliers' names.
fn output(rows: Str) -> Text {
  rows.split(';')
    .map(row => {
      words = row.words().list()
      request = if words[0] == "-" { "" } else { `"catch_up":"` + words[0] + `",` }
      addresses = words[3..].map(name => "\"{name}@example.com\"").join(",")
      "\{{request}\"tender\":\"{words[1]}\",\"version\":{words[2]},\"suppliers\":[{addresses}]\}\n"
    })
    .join("")
}

test "a request lists the open tenders that a supplier missed, nearest first and only once" {
  ended = run_match([
    tender("T-1", 1, "works/roads", "2091-05-01"),
    tender("T-2", 1, "works/buildings", "2091-04-01"),
    tender("T-3", 1, "services", "2091-03-01"),
    tender("T-4", 1, "works", "2020-03-01"),
    tender("T-5", 1, "works", "2091-03-01").replace("Repairs", "Remove asbestos"),
    interest("ann", `"categories":["works"],"excluded_words":["asbestos"]`),
    interest_line("ann", "works/roads"),
    interest_line("bo", "works"),
    tender("T-6", 1, "works", "2091-02-01"),
    catch_up("C-1", for_ann),
    catch_up("C-2", for_ann),
    catch_up("C-3", `,"supplier":"zed@example.com"`),
    tender("T-7", 1, "works", "2091-01-01"),
  ])

  expect ended == CommandResult {
    stdout: output("- T-1 1; - T-2 1; - T-3 1; - T-4 1; - T-5 1; - T-6 1 ann bo")
      + output("C-1 T-2 1 ann; C-1 T-1 1 ann; - T-7 1 ann bo"),
  }
}

test "a request goes by the latest versions, and not by lines that run would skip or reject" {
  canceled = `,"status":"canceled"`
  ended = run_match([
    tender("T-1", 1, "works", "2091-01-01"),
    tender("T-1", 2, "works", "2091-01-01", canceled),
    tender("T-2", 1, "works", "2091-02-01"),
    tender("T-2", 2, "services", "2091-02-01"),
    tender("T-3", 3, "works", "2091-03-01"),
    tender("T-3", 2, "services", "2091-03-01"),
    tender("T-4", 1, "works", "2020-04-01"),
    tender("T-4", 2, "works", "2091-04-01"),
    tender("T-5", 1, "works", "2091-05-01", canceled),
    tender("T-5", 2, "works", "2091-05-01"),
    tender("T-6", 1, "services", "2091-06-01"),
    interest_line("ann", "works"),
    tender("T-6", 1, "works", "2091-06-01"),
    tender("T-3", 3, "works", "2091-03-01"),
    catch_up("C-1", for_ann),
  ])

  expect ended == CommandResult {
    stdout: output("- T-1 1; - T-1 2; - T-2 1; - T-2 2; - T-3 3; - T-3 2; - T-4 1; - T-4 2")
      + output("- T-5 1; - T-5 2; - T-6 1; - T-6 1 ann; - T-3 3 ann")
      + output("C-1 T-3 3 ann; C-1 T-4 2 ann; C-1 T-5 2 ann"),
  }
}

test "a limit pages through the tenders that close after a time, with ties in the ids' order" {
  ended = run_match([
    tender("T-9", 1, "works", "2091-05-01T11:00:00-01:00"),
    tender("T-10", 1, "works", "2091-05-01T14:00:00+02:00"),
    tender("T-2", 1, "works", "2091-04-01T12:00:01Z"),
    tender("T-3", 1, "works", "2091-04-01"),
    tender("T-4", 1, "works", "2091-06-01"),
    tender("T-5", 1, "works", "2020-06-01"),
    interest_line("ann", "works"),
    catch_up("C-1", for_ann + `,"closes_after":"2091-04-01T12:00:00Z","limit":2`),
    catch_up("C-2", for_ann + `,"closes_after":"2091-04-01T12:00:00Z","limit":1`),
    catch_up("C-3", for_ann + `,"closes_after":"2019-01-01T00:00:00Z","limit":5`),
  ])

  expect ended == CommandResult {
    stdout: output("- T-9 1; - T-10 1; - T-2 1; - T-3 1; - T-4 1; - T-5 1")
      + output("C-1 T-2 1 ann; C-1 T-10 1 ann; C-2 T-9 1 ann; C-3 T-3 1 ann; C-3 T-4 1 ann"),
  }
}

test "in a request for everyone, each has their own limit, and an earlier version's listing counts" {
  ended = run_match([
    interest("bo", `"categories":["works/roads"]`),
    tender("T-1", 1, "works/roads", "2091-01-01"),
    tender("T-1", 2, "works/buildings", "2091-01-01"),
    tender("T-2", 1, "works/buildings", "2091-02-01"),
    tender("T-3", 1, "works/buildings", "2091-03-01", `,"value":500`),
    interest("cy", `"categories":["works"],"max_value":499.99`),
    interest("bo", `"categories":["works"]`),
    interest_line("ann", "works"),
    interest_line("di", "works"),
    removal_line("di", "works"),
    catch_up("C-1", `,"limit":1`),
    catch_up("C-2"),
  ])

  expect ended == CommandResult {
    stdout: output("- T-1 1 bo; - T-1 2; - T-2 1; - T-3 1")
      + output("C-1 T-1 2 ann cy; C-1 T-2 1 bo; C-2 T-2 1 ann cy; C-2 T-3 1 ann bo"),
  }
}

test "a repeated request prints nothing, and a conflicting or invalid one is reported" {
  ended = run_match([
    tender("T-1", 1, "works", "2091-01-01"),
    tender("T-2", 1, "works", "2091-02-01"),
    catch_up("C-1", for_ann),
    interest_line("ann", "works"),
    catch_up("C-1", `,"supplier":"ANN@example.com"`),
    catch_up("C-1"),
    catch_up("C-2", for_ann + `,"limit":0`),
    catch_up(" ", for_ann),
    catch_up("C-3", for_ann + `,"name":"main"`),
    catch_up("C-2", for_ann + `,"limit":1`),
    catch_up("C-2", for_ann + `,"limit":1`),
    catch_up("T-1", for_ann),
  ])

  expect ended.exit_code == 1
    and ended.stdout == output("- T-1 1; - T-2 1; C-2 T-1 1 ann; T-1 T-2 1 ann")
  expect ended.stderr.lines().map(line => line.cut(':').0).sorted()
    == [`catch-up "C-1"`, "line 7 is invalid", "line 8 is invalid", "line 9 is invalid"]
}

test "other terms alone make the exit code 1, and another time zone doesn't" {
  (terms, exit_code) = each(
    (`,"closes_after":"2091-01-01T14:00:00+02:00"`, u8(0)),
    (`,"closes_after":"2091-01-01T14:00:00Z"`, u8(1)),
    (`,"closes_after":"2091-01-01T12:00:00Z","limit":1`, u8(1)),
  )

  first = catch_up("C-1", `,"closes_after":"2091-01-01T12:00:00Z"`)
  expect run_match([first, catch_up("C-1", terms)]).exit_code == exit_code
}

fn any_tender(name: Str) -> Text { interest(name, `"categories":[]`) }

fn roads(id: Str, version: Int, more: Str = "") -> Text {
  tender(id, version, "works/roads", "2091-05-01", more)
}

test "from a decline on, the supplier isn't listed for that tender, whatever their interests" {
  ended = run_match([
    interest_line("ann", "works"),
    interest_line("ann", "works/roads"),
    any_tender("bo"),
    roads("T-1", 1),
    decline_line("ann", "T-1"),
    roads("T-1", 2, `,"value":5000`),
    roads("T-2", 1),
    decline_line("bo", "T-1"),
    roads("T-1", 3, `,"value":6000`),
  ])

  expect ended
    == CommandResult { stdout: output("- T-1 1 ann bo; - T-1 2 bo; - T-2 1 ann bo; - T-1 3") }
}

test "a decline may come first or twice, and ignores the case of the address but not of the id" {
  ended = run_match([
    decline_line("ann", "T-1").replace("ann", "ANN"),
    if each(false, true) { decline_line("ann", "T-1") } else { "" },
    decline_line("bo", "t-1"),
    decline_line("cy", "T-1"),
    any_tender("ann"),
    any_tender("bo"),
    roads("T-1", 1),
    roads("t-1", 1),
    roads("T-10", 1),
  ])

  expect ended == CommandResult { stdout: output("- T-1 1 bo; - t-1 1 ann; - T-10 1 ann bo") }
}

test "a decline outlasts changes to the supplier's interests" {
  ended = run_match([
    interest_line("ann", "services"),
    any_tender("bo"),
    roads("T-1", 1),
    decline_line("ann", "T-1"),
    removal_line("ann", "services"),
    interest_line("ann", "works"),
    roads("T-1", 2, `,"description":"Includes drains"`),
    catch_up("C-1", for_ann),
    roads("T-2", 1),
  ])

  expect ended == CommandResult { stdout: output("- T-1 1 bo; - T-1 2 bo; - T-2 1 ann bo") }
}

test "a request doesn't pick a declined tender, or count it toward a limit" {
  ended = run_match([
    tender("T-1", 1, "works/roads", "2091-01-01"),
    tender("T-2", 1, "works/roads", "2091-02-01"),
    tender("T-3", 1, "works/roads", "2091-03-01"),
    any_tender("ann"),
    any_tender("bo"),
    decline_line("ann", "T-1"),
    catch_up("C-1", `,"limit":1`),
    decline_line("bo", "T-3"),
    catch_up("C-2"),
  ])

  expect ended == CommandResult {
    stdout: output("- T-1 1; - T-2 1; - T-3 1")
      + output("C-1 T-1 1 bo; C-1 T-2 1 ann; C-2 T-2 1 bo; C-2 T-3 1 ann"),
  }
}

test "an invalid decline is reported and skipped" {
  ended = run_match([
    any_tender("ann"),
    any_tender("bo"),
    `{"type":"decline","supplier":"ann@example.com"}` + "\n",
    `{"type":"decline","tender":"T-1"}` + "\n",
    `{"type":"decline","supplier":"ann@example.com","tender":" "}` + "\n",
    `{"type":"decline","supplier":"ann","tender":"T-1"}` + "\n",
    `{"type":"decline","supplier":"ann@example.com","tender":"T-1","reason":"busy"}` + "\n",
    `{"type":"decline","supplier":"bo@example.com","tender":"T-1"}` + "\n",
    roads("T-1", 1),
  ])

  expect ended.exit_code == 1 and ended.stdout == output("- T-1 1 ann")
  expect ended.stderr.lines().map(line => copy line.cut(':').0)
    == [3, 4, 5, 6, 7].map(number => "line {number} is invalid")
}

test "a declined tender isn't listed even on a line that run would skip" {
  ended =
    run_match([any_tender("ann"), roads("T-1", 2), decline_line("ann", "T-1"), roads("T-1", 1)])
  expect ended == CommandResult { stdout: output("- T-1 2 ann; - T-1 1") }
}

test "a limit counts a tender once, however many of a supplier's interests it matches" {
  ended = run_match([
    tender("T-1", 1, "works/roads", "2091-05-04"),
    tender("T-2", 1, `works/roads","goods/food`, "2091-05-01"),
    tender("T-3", 1, "goods/food", "2091-05-02"),
    tender("T-4", 1, "works/roads", "2091-05-03"),
    interest_line("ann", "works"),
    interest_line("ann", "goods"),
    interest_line("bo", "works"),
    catch_up("C-1", `,"limit":2`),
    catch_up("C-2", `,"limit":1`),
  ])

  expect ended == CommandResult {
    stdout: output("- T-1 1; - T-2 1; - T-3 1; - T-4 1")
      + output("C-1 T-2 1 ann bo; C-1 T-3 1 ann; C-1 T-4 1 bo; C-2 T-4 1 ann; C-2 T-1 1 bo"),
  }
}

test "a limit isn't used up by a tender that doesn't match, was listed or was declined" {
  in_wales = `,"value":500,"regions":["uk/wales"]`
  ended = run_match([
    any_tender("di"),
    tender("T-1", 1, "works", "2091-05-01", in_wales).replace("Repairs", "Asbestos removal"),
    removal_line("di", "main"),
    tender("T-2", 1, "works", "2091-05-02", in_wales),
    tender("T-3", 1, "works", "2091-05-03", in_wales.replace("500", "5000")),
    tender("T-4", 1, "works", "2091-05-04", in_wales.replace("wales", "scotland")),
    interest("ann", `"excluded_words":["asbestos"]`),
    interest("bo", `"min_value":1000`),
    interest("cy", `"regions":["uk/scotland"]`),
    any_tender("di"),
    any_tender("ed"),
    decline_line("ed", "T-1"),
    decline_line("ed", "T-2"),
    any_tender("fay"),
    catch_up("C-1", `,"limit":1`),
  ])

  expect ended == CommandResult {
    stdout: output("- T-1 1 di; - T-2 1; - T-3 1; - T-4 1")
      + output("C-1 T-1 1 fay; C-1 T-2 1 ann di; C-1 T-3 1 bo ed; C-1 T-4 1 cy"),
  }
}

test "a limit breaks ties by the ids' bytes, across categories" {
  ended = run_match([
    tender("T-9", 1, "works/roads", "2091-05-01"),
    tender("t-1", 1, "goods/food", "2091-05-01"),
    tender("T-10", 1, "goods/food", "2091-05-01"),
    tender("T-2", 1, "works/roads", "2091-05-01"),
    any_tender("ann"),
    interest_line("bo", "works"),
    catch_up("C-1", `,"limit":1`),
    catch_up("C-2", `,"limit":2`),
    catch_up("C-3", `,"limit":2`),
  ])

  expect ended == CommandResult {
    stdout: output("- T-9 1; - t-1 1; - T-10 1; - T-2 1; C-1 T-10 1 ann; C-1 T-2 1 bo")
      + output("C-2 T-2 1 ann; C-2 T-9 1 ann bo; C-3 t-1 1 ann"),
  }
}

test "a limit goes by the deadlines as amendments have left them" {
  ended = run_match([
    tender("T-1", 1, "works", "2091-05-01"),
    tender("T-2", 1, "works", "2091-05-02"),
    tender("T-3", 1, "works", "2091-05-03"),
    tender("T-4", 1, "works", "2091-05-04"),
    any_tender("ann"),
    catch_up("C-1", `,"limit":1`),
    removal_line("ann", "main"),
    tender("T-2", 2, "works", "2091-05-02", `,"status":"canceled"`),
    tender("T-3", 2, "works", "2091-05-09"),
    tender("T-1", 2, "works", "2091-05-08"),
    any_tender("ann"),
    any_tender("bo"),
    catch_up("C-2", `,"limit":2`),
  ])

  expect ended == CommandResult {
    stdout: output("- T-1 1; - T-2 1; - T-3 1; - T-4 1; C-1 T-1 1 ann; - T-2 2; - T-3 2; - T-1 2")
      + output("C-2 T-4 1 ann bo; C-2 T-1 2 bo; C-2 T-3 2 ann"),
  }
}

test "a limit isn't used up by a tender that closes too soon, and may be far above the picks" {
  ended = run_match([
    tender("T-0", 1, "works", "2020-05-01"),
    tender("T-1", 1, "works", "2091-05-01"),
    tender("T-2", 1, "works", "2091-05-02"),
    tender("T-3", 1, "works", "2091-05-03"),
    any_tender("ann"),
    interest_line("bo", "goods"),
    catch_up("C-1", `,"limit":1,"closes_after":"2091-05-02T13:00:00+01:00"`),
    catch_up("C-2", `,"limit":1`),
    catch_up("C-3", `,"limit":1000000`),
  ])

  expect ended == CommandResult {
    stdout: output("- T-0 1; - T-1 1; - T-2 1; - T-3 1")
      + output("C-1 T-3 1 ann; C-2 T-1 1 ann; C-3 T-2 1 ann"),
  }
}
