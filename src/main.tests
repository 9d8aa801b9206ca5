// These tests run the real main on a simulated machine.
import server/scenarios { CommandResult, run_command, start_command, wait }
import ./samples { bridge, codes, interest_line, removal_line, tender_line }
import ./tender { Tender }

fn with_tool(scene: fn()) { scenarios.run(main, autostart: false, scene) }

test "a tender is matched against the interests that came before it" with scenarios {
  input = interest_line("bo", "works")
    + interest_line("bo", "works/roads")
    + interest_line("cy", "it")
    + tender_line(bridge())
    + interest_line("ann", "works/roads")
    + tender_line(Tender { ..bridge(), id: "T-2" })
    + removal_line("ann", "works/roads")
    + removal_line("bo", "works")
    + tender_line(Tender { ..bridge(), id: "T-3" })
  expected = """
    \{"tender":"T-1","version":1,"suppliers":["bo@example.com"]}
    \{"tender":"T-2","version":1,"suppliers":["ann@example.com","bo@example.com"]}
    \{"tender":"T-3","version":1,"suppliers":["bo@example.com"]}

    """
  with_tool(() => {
    expect run_command("match", input: input) == CommandResult { stdout: expected }
  })
}

test "an invalid line is reported, and the rest are still matched" with scenarios {
  input = "\r\n\n"
    + tender_line(bridge()).replace("status", "state")
    + "nonsense\n\n"
    + tender_line(bridge()).trim()
  with_tool(() => {
    ended = run_command("match", input: input)
    expect ended.exit_code == 1 and ended.stdout.lines().size == 1
    expect ended.stderr.lines().map(line => line.cut(':').0)
      == ["line 3 is invalid", "line 4 is invalid"]
  })
}

test "an empty feed is fine, and a wrong command line isn't" with scenarios {
  with_tool(() => {
    expect run_command("match") == CommandResult {}
    expect run_command("matches").exit_code == 2
    expect run_command("--help").stdout.contains("usage")
  })
}

test "a line may arrive in two pieces, even in the middle of a character" with scenarios {
  input = interest_line("ann", "café")
    + tender_line(Tender { ..bridge(), categories: codes("CAFÉ/tables") })
  accent = input.find_bytes("é") else panic("it has one")
  line_end = input.find('\n') else panic("it has two lines")
  cut = each(1, accent + 1, line_end, line_end + 1, line_end + 2, input.size - 1)
  with_tool(() => {
    tool = start_command("match")
    tool.type_bytes(input.bytes[..cut])
    wait(1s)
    tool.type_bytes(input.bytes[cut..])
    tool.close_input()
    expect tool.wait_for_exit(1s) == 0
    expect tool.stdout() == `{"tender":"T-1","version":1,"suppliers":["ann@example.com"]}` + "\n"
  })
}

test "a run with no mail service is refused" with scenarios {
  with_tool(() => {
    ended = run_command("run --data data", input: tender_line(bridge()))
    expect ended.exit_code == 2 and ended.stdout == "" and ended.stderr.contains("MAIL_URL")
  })
}

// Each interest is a supplier's name and their criteria. Each case is a tender's terms, and the
// names that match it.
fn expect_matches(interests: [(Str, Str)], cases: [(Str, Str)]) {
  var input = "", expected = ""
  for (name, criteria) in interests {
    input.add(`{"type":"interest","name":"main","supplier":"` + name + `@example.com",`)
    input.add("{criteria}\}\n")
  }

  for at, (terms, names) in cases {
    id = "T-{at + 1}"
    input.add(`{"type":"tender","version":1,"deadline":"2031-05-01T12:00:00Z","id":"` + id)
    input.add("\",{terms}\}\n")
    addresses = names.words().map(name => "\"{name}@example.com\"").join(",")
    expected.add(`{"tender":"` + id + `","version":1,"suppliers":[` + addresses + "]\}\n")
  }

  with_tool(() => {
    expect run_command("match", input: input) == CommandResult { stdout: expected }
  })
}

test "an excluded word's signs have to be the same in the tender" with scenarios {
  interests: [(Str, Str)] = [
    ("ann", `"excluded_words":["C++"]`),
    ("bo", `"excluded_words":["C#"]`),
    ("cy", `"excluded_words":["C"]`),
  ]

  expect_matches(interests, [
    (`"title":"Block C roof"`, "ann bo"),
    (`"title":"C# developers"`, "ann"),
    (`"title":"Training in c++17"`, "bo"),
    (`"title":"Grade C+ glass"`, "ann bo"),
    (`"title":"Software","description":"Written in C#/C++."`, ""),
    (`"title":"ABC++ licences"`, "ann bo cy"),
  ])
}

test "signs count in a phrase, and other symbols don't" with scenarios {
  interests: [(Str, Str)] = [
    ("ann", `"excluded_words":["C++ developers"]`),
    ("bo", `"excluded_words":["asbestos","R&D"]`),
  ]

  expect_matches(interests, [
    (`"title":"Senior C++ developers"`, "bo"),
    (`"title":"C developers"`, "ann bo"),
    (`"title":"C ++ developers"`, "ann bo"),
    (`"title":"C++ training"`, "ann bo"),
    (`"title":"Remove asbestos+lead"`, "ann"),
    (`"title":"R & D services"`, "ann"),
  ])
}

test "regions nest both ways, and neighbors don't match" with scenarios {
  interests: [(Str, Str)] = [
    ("ann", `"regions":["uk/wales"]`),
    ("bo", `"regions":["uk/scotland"]`),
    ("cy", `"regions":["fr"]`),
    ("di", `"regions":["uk"]`),
  ]

  expect_matches(interests, [
    (`"title":"Road works","regions":["UK"]`, "ann bo di"),
    (`"title":"Road works","regions":["uk/wales/conwy"]`, "ann di"),
    (`"title":"Road works"`, "ann bo cy di"),
    (`"title":"Road works","regions":["uk/wal"]`, "di"),
    (`"title":"Road works","regions":["fr/paris","uk/scotland"]`, "bo cy di"),
  ])
}

test "categories nest one way, and regions both ways at any depth" with scenarios {
  interests: [(Str, Str)] = [
    ("ann", `"categories":["works/roads"],"regions":["uk/wales"],"max_value":1000`),
    ("bo", `"regions":["a/b/c/d/e/f/g/h/i/j"]`),
  ]

  expect_matches(interests, [
    (
      `"title":"Road works","categories":["works/roads/bridges"],"regions":["uk"],"value":1000`,
      "ann",
    ),
    (`"title":"Road works","categories":["works"],"regions":["uk"]`, ""),
    (`"title":"Road works"`, "bo"),
    (`"title":"Road works","categories":["works/roads"],"regions":["uk"],"value":1000.01`, ""),
    (`"title":"Road works","regions":["a/b/c/d/e/f/g/h/i"]`, "bo"),
    (`"title":"Road works","regions":["a/b/c/d/e/f/g/h/x"]`, ""),
  ])
}
