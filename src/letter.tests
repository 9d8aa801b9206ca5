import codec
import json
import sha256
import ./samples { bridge, codes, day, supplier }

fn whole_letter(tender: Tender) -> Letter {
  write(Dossier.new(tender, []), supplier("ann"), Notice { at: 0, since: none, is_match: true })
}

fn change_letter(earlier: Tender, later: Tender, is_match: Bool = true) -> Letter {
  var dossier = Dossier.new(earlier, [])
  dossier.amend(Tender { ..later, version: 2 }, [])
  write(dossier, supplier("ann"), Notice { at: 1, since: 0, is_match })
}

test "a first notice has the whole tender" {
  letter = whole_letter(bridge())
  expect letter.subject == "Tender T-1: Repaint the bridge" and letter.kind is :whole
  expect letter.text == """
    Tender T-1, version 1

    Status: open
    Title: Repaint the bridge
    Deadline: 2027-03-31T00:00:00Z
    Value: 50,000.00
    Categories: works/roads/bridges
    Regions: uk/wales
    Description: The old paint has lead in it.

    """
}

test "a later notice has only what changed" {
  moved = Tender { ..bridge(), deadline: day(40), value: none, regions: codes("fr be") }
  letter = change_letter(bridge(), moved, is_match: false)
  expect letter.subject == "New deadline for tender T-1: Repaint the bridge" and letter.version == 2
  expect letter.text == """
    Tender T-1, version 2
    This has changed since version 1:

    Deadline: 2027-04-10T00:00:00Z
    Value: not given
    Regions: fr, be

    It no longer matches your saved interests, but you'll still hear of changes.

    """
}

// Its key depends on this wording too.
test "a notice after a decline says so, and not that the tender no longer matches" {
  var dossier = Dossier.new(bridge(), [])
  dossier.amend(Tender { ..bridge(), version: 2, deadline: day(40) }, [])
  notice = Notice { at: 1, since: 0, is_match: false, is_declined: true }
  expect write(dossier, supplier("ann"), notice).text == """
    Tender T-1, version 2
    This has changed since version 1:

    Deadline: 2027-04-10T00:00:00Z

    You declined it, so you'll only hear of its cancellation or a new deadline.

    """
}

fn short_letter(earlier: Tender, later: Tender) -> Letter {
  var dossier = Dossier.new(earlier, [])
  dossier.amend(Tender { ..later, version: 2, title: "New", description: "New", value: 1 }, [])
  notice = Notice { at: 1, since: 0, is_match: each(false, true), is_short: true }
  write(dossier, supplier("ann"), notice)
}

// Its key depends on this wording too.
test "a short letter has only the status and the deadline" {
  letter = short_letter(bridge(), Tender { ..bridge(), deadline: day(40) })
  expect letter.subject == "New deadline for tender T-1" and letter.kind is :deadline_change
  expect letter.text == """
    Tender T-1, version 2

    Status: open
    Deadline: 2027-04-10T00:00:00Z

    The other details couldn't be sent.

    """
}

test "a short letter's subject names a change of status before one of the deadline" {
  canceled = Tender { ..bridge(), status: :canceled, deadline: day(1) }
  expect short_letter(bridge(), canceled).subject == "Canceled tender T-1"
  expect short_letter(canceled, bridge()).subject == "Reopened tender T-1"
  expect short_letter(canceled, Tender { ..canceled, deadline: day(2) }).kind is :deadline_change
}

test "the subject names the most important change" {
  canceled = Tender { ..bridge(), status: :canceled, deadline: day(1) }
  expect change_letter(bridge(), canceled).kind is :cancellation
  expect whole_letter(canceled).kind is :cancellation
  expect change_letter(canceled, bridge()).kind is :reopening
  expect change_letter(bridge(), Tender { ..bridge(), title: "Paint" }).kind is :amendment
}

test "a tender's text can't add a header or a field" {
  letter = whole_letter(Tender {
    ..bridge(),
    title: "Paint\r\nBcc: eve@example.com",
    description: "Hi\nStatus: canceled",
  })

  expect letter.subject == "Tender T-1: Paint Bcc: eve@example.com"
  expect letter.text.ends_with("Description: Hi\n  Status: canceled\n")
}

test "control characters, and a lone carriage return, become spaces" {
  letter =
    whole_letter(Tender { ..bridge(), title: "A\u{0}B\u{1b}C", description: "Hi\rStatus: x" })
  expect letter.subject == "Tender T-1: A B C" and letter.text.ends_with("Hi Status: x\n")
}

test "for every set of changes, a later notice has just those lines" {
  var later = bridge(), lines = List<Str>()
  if each(false, true) {
    later.status = :canceled
    lines.push("Status: canceled")
  }

  if each(false, true) {
    later.title = "Paint"
    lines.push("Title: Paint")
  }

  if each(false, true) {
    later.deadline = day(1)
    lines.push("Deadline: 2027-03-02T00:00:00Z")
  }

  if each(false, true) {
    later.value = 0.5
    lines.push("Value: 0.50")
  }

  if each(false, true) {
    later.categories = []
    lines.push("Categories: not given")
  }

  if each(false, true) {
    later.regions = codes("uk")
    lines.push("Regions: uk")
  }

  if each(false, true) {
    later.description = ""
    lines.push("Description: not given")
  }

  expect change_letter(bridge(), later).text.lines()[3..] == lines
}

// A letter's key is the hash of its body. If an upgrade changed the wording, a letter that was in
// doubt could be delivered twice. README.md rules that out, so never change this hash.
test "every kind of letter is worded the same in every release" {
  canceled = Tender { ..bridge(), status: :canceled }
  bare = Tender { id: "T-1", version: 1, title: "Paint", deadline: day(1) + 1500ms }
  letters = [
    whole_letter(bridge()),
    whole_letter(bare),
    change_letter(bridge(), Tender { ..bridge(), description: "One\n\nTwo", value: 1234.5 }),
    change_letter(bridge(), bare, is_match: false),
    change_letter(bridge(), canceled),
    change_letter(canceled, bridge()),
  ]

  expect Kind.all.all(kind => letters.any(letter => letter.kind == kind))
  expect codec.hex(sha256.sha256(json.encode(letters)))
    == "ebb2ceb286a1c3e0fb686cad450a7937c27e5e4635532e226772c863a0eda6de"
}

// Its key depends on this wording too.
test "a change to a canceled tender says so, and keeps its kind and its fields" {
  canceled = Tender { ..bridge(), status: :canceled }
  var dossier = Dossier.new(canceled, [])
  dossier.amend(Tender { ..canceled, version: 2, value: 7 }, [])
  dossier.amend(Tender { ..canceled, version: 3, deadline: day(40) }, [])
  notice = Notice { at: 1, since: 0, is_match: false, says_still_canceled: true }

  full = write(dossier, supplier("ann"), Notice { ..notice, is_declined: each(false, true) })
  expect full.subject == "Change to canceled tender T-1: Repaint the bridge"
    and full.kind is :amendment
  expect full.text == """
    Tender T-1, version 2
    This has changed since version 1:

    Value: 7.00

    The tender is still canceled.

    """

  short = write(dossier, supplier("ann"), Notice { ..notice, at: 2, is_short: true })
  expect short.subject == "Change to canceled tender T-1" and short.kind is :deadline_change
  expect short.text == """
    Tender T-1, version 3

    Status: canceled
    Deadline: 2027-04-10T00:00:00Z

    The other details couldn't be sent.

    """
}
