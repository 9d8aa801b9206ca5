// These tests run the real main on a simulated machine.
import server/scenarios { CommandResult, run_command, start_command, wait }
import ./interest { Interest }
import ./samples {
  anything, bridge, codes, feed_line, interest_line, phrase, removal_line, tender_line,
}
import ./tender { Tender }

fn with_tool(scene: fn()) { scenarios.run(main, autostart: false, scene) }

test "a tender is matched against the interests that came before it" with scenarios {
  input = interest_line("bo", "works")
    + interest_line("bo", "works/roads")
    + interest_line("cy", "it")
    + tender_line(bridge())
    + interest_line("ann", "works/roads")
    + tender_line(Tender { ..bridge(), id: "T-2" })
    + removal_line("ann", "works/roads")
    + removal_line("bo", "works")
    + tender_line(Tender { ..bridge(), id: "T-3" })
  expected = """
    \{"tender":"T-1","version":1,"suppliers":["bo@example.com"]}
    \{"tender":"T-2","version":1,"suppliers":["ann@example.com","bo@example.com"]}
    \{"tender":"T-3","version":1,"suppliers":["bo@example.com"]}

    """
  with_tool(() => {
    expect run_command("match", input: input) == CommandResult { stdout: expected }
  })
}

test "an invalid line is reported, and the rest are still matched" with scenarios {
  input = "\r\n\n"
    + tender_line(bridge()).replace("status", "state")
    + "nonsense\n\n"
    + tender_line(bridge()).trim()
  with_tool(() => {
    ended = run_command("match", input: input)
    expect ended.exit_code == 1 and ended.stdout.lines().size == 1
    expect ended.stderr.lines().map(line => line.cut(':').0)
      == ["line 3 is invalid", "line 4 is invalid"]
  })
}

test "an empty feed is fine, and a wrong command line isn't" with scenarios {
  with_tool(() => {
    expect run_command("match") == CommandResult {}
    expect run_command("matches").exit_code == 2
    expect run_command("--help").stdout.contains("usage")
  })
}

test "a line may arrive in two pieces, even in the middle of a character" with scenarios {
  input = interest_line("ann", "café")
    + tender_line(Tender { ..bridge(), categories: codes("CAFÉ/tables") })
  accent = input.find_bytes("é") else panic("it has one")
  line_end = input.find('\n') else panic("it has two lines")
  cut = each(1, accent + 1, line_end, line_end + 1, line_end + 2, input.size - 1)
  with_tool(() => {
    tool = start_command("match")
    tool.type_bytes(input.bytes[..cut])
    wait(1s)
    tool.type_bytes(input.bytes[cut..])
    tool.close_input()
    expect tool.wait_for_exit(1s) == 0
    expect tool.stdout() == `{"tender":"T-1","version":1,"suppliers":["ann@example.com"]}` + "\n"
  })
}

test "a run with no mail service is refused" with scenarios {
  with_tool(() => {
    ended = run_command("run --data data", input: tender_line(bridge()))
    expect ended.exit_code == 2 and ended.stdout == "" and ended.stderr.contains("MAIL_URL")
  })
}

fn excluding(name: Str, phrases: [Str]) -> Interest {
  Interest { ..anything(name), excluded_words: phrases.map(text => phrase(text)) }
}

fn within(name: Str, region: Str) -> Interest {
  Interest { ..anything(name), regions: codes(region) }
}

fn titled(title: Str) -> Tender {
  Tender { id: "T", version: 1, title, deadline: bridge().deadline }
}

fn road_works(regions: Str, categories: Str = "") -> Tender {
  Tender { ..titled("Road works"), categories: codes(categories), regions: codes(regions) }
}

// Each case is a tender, and the names of those who match it.
fn expect_matches(interests: [Interest], cases: [(Tender, Str)]) {
  var input = interests.map(interest => feed_line(:interest(interest))).join(""), expected = ""
  for at, (tender, names) in cases {
    id = "T-{at + 1}"
    input.add(tender_line(Tender { ..tender, id }))
    addresses = names.words().map(name => "\"{name}@example.com\"").join(",")
    expected.add(`{"tender":"` + id + `","version":1,"suppliers":[` + addresses + "]\}\n")
  }

  with_tool(() => {
    expect run_command("match", input: input) == CommandResult { stdout: expected }
  })
}

test "an excluded word's signs have to be the same in the tender" with scenarios {
  interests: List<Interest> = [
    excluding("ann", ["C++"]),
    excluding("bo", ["C#"]),
    excluding("cy", ["C"]),
  ]

  expect_matches(interests, [
    (titled("Block C roof"), "ann bo"),
    (titled("C# developers"), "ann"),
    (titled("Training in c++17"), "bo"),
    (titled("Grade C+ glass"), "ann bo"),
    (Tender { ..titled("Software"), description: "Written in C#/C++." }, ""),
    (titled("ABC++ licences"), "ann bo cy"),
  ])
}

test "signs count in a phrase, and other symbols don't" with scenarios {
  interests: List<Interest> = [
    excluding("ann", ["C++ developers"]),
    excluding("bo", ["asbestos", "R&D"]),
  ]

  expect_matches(interests, [
    (titled("Senior C++ developers"), "bo"),
    (titled("C developers"), "ann bo"),
    (titled("C ++ developers"), "ann bo"),
    (titled("C++ training"), "ann bo"),
    (titled("Remove asbestos+lead"), "ann"),
    (titled("R & D services"), "ann"),
  ])
}

test "regions nest both ways, and neighbors don't match" with scenarios {
  interests: List<Interest> = [
    within("ann", "uk/wales"),
    within("bo", "uk/scotland"),
    within("cy", "fr"),
    within("di", "uk"),
  ]

  expect_matches(interests, [
    (road_works("UK"), "ann bo di"),
    (road_works("uk/wales/conwy"), "ann di"),
    (road_works(""), "ann bo cy di"),
    (road_works("uk/wal"), "di"),
    (road_works("fr/paris uk/scotland"), "bo cy di"),
  ])
}

test "categories nest one way, and regions both ways at any depth" with scenarios {
  interests: List<Interest> = [
    Interest { ..within("ann", "uk/wales"), categories: codes("works/roads"), max_value: 1000 },
    within("bo", "a/b/c/d/e/f/g/h/i/j"),
  ]

  expect_matches(interests, [
    (Tender { ..road_works("uk", "works/roads/bridges"), value: 1000 }, "ann"),
    (road_works("uk", "works"), ""),
    (road_works(""), "bo"),
    (Tender { ..road_works("uk", "works/roads"), value: 1000.01 }, ""),
    (road_works("a/b/c/d/e/f/g/h/i"), "bo"),
    (road_works("a/b/c/d/e/f/g/h/x"), ""),
  ])
}
