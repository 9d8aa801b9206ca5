// These tests run the real main on a simulated machine.
import server/scenarios { CommandResult, run_command }
import ./samples { bridge, interest_line, removal_line, tender_line }
import ./tender { Tender }

fn with_tool(scene: fn()) { scenarios.run(main, autostart: false, scene) }

test "a tender is matched against the interests that came before it" with scenarios {
  input = interest_line("bo", "works")
    + interest_line("bo", "works/roads")
    + interest_line("cy", "it")
    + tender_line(bridge())
    + interest_line("ann", "works/roads")
    + tender_line(Tender { ..bridge(), id: "T-2" })
    + removal_line("ann", "works/roads")
    + removal_line("bo", "works")
    + tender_line(Tender { ..bridge(), id: "T-3" })
  expected = """
    \{"tender":"T-1","version":1,"suppliers":["bo@example.com"]}
    \{"tender":"T-2","version":1,"suppliers":["ann@example.com","bo@example.com"]}
    \{"tender":"T-3","version":1,"suppliers":["bo@example.com"]}

    """
  with_tool(() => {
    expect run_command("match", input: input) == CommandResult { stdout: expected }
  })
}

test "an invalid line is reported, and the rest are still matched" with scenarios {
  input = "\r\n\n"
    + tender_line(bridge()).replace("status", "state")
    + "nonsense\n\n"
    + tender_line(bridge()).trim()
  with_tool(() => {
    ended = run_command("match", input: input)
    expect ended.exit_code == 1 and ended.stdout.lines().size == 1
    expect ended.stderr.lines().map(line => line.cut(':').0)
      == ["line 3 is invalid", "line 4 is invalid"]
  })
}

test "an empty feed is fine, and a wrong command line isn't" with scenarios {
  with_tool(() => {
    expect run_command("match") == CommandResult {}
    expect run_command("matches").exit_code == 2
    expect run_command("--help").stdout.contains("usage")
  })
}
