// The wording of a notice.
import json { Json }
import time
import unicode
import ./code { Code }
import ./dossier { Dossier, Notice }
import ./interest { Supplier }
import ./tender { Tender, Version }

pub table Kind    | heading: Str {
  whole           | "Tender"
  amendment       | "Amended tender"
  deadline_change | "New deadline for tender"
  cancellation    | "Canceled tender"
  reopening       | "Reopened tender"
}

// This is what the mail service is sent.
pub data Letter {
  to: Supplier,
  subject: Text,
  text: Text,
  tender: Text,
  version: Version,
  kind: Kind,
}

pub Letter is Json

table Field   | label: Str {
  status      | "Status"
  title       | "Title"
  deadline    | "Deadline"
  value       | "Value"
  categories  | "Categories"
  regions     | "Regions"
  description | "Description"
}

pub fn write(dossier: Dossier, to: Supplier, notice: Notice) -> Letter {
  spec sent = dossier.versions[notice.at]
  claim result.to == to and result.tender == sent.id and result.version == sent.version

  // A cancellation is never passed off as something else, nor an open tender as canceled.
  claim (result.kind is :cancellation)
    == (sent.status is :canceled
      and not (notice.since is some(at) and dossier.versions[at].status is :canceled))

  tender = dossier.versions[notice.at]
  known = notice.since.map(at => dossier.versions[at])
  kind = kind_of(known, tender)

  var text = "Tender {one_line(tender.id)}, version {tender.version}\n"
  heading = if notice.says_still_canceled { "Change to canceled tender" } else { kind.heading }
  var subject = "{heading} {tender.id}"
  if notice.is_short {
    text.add("\n{field_lines([:status, :deadline], tender)}")
    text.add("\nThe other details couldn't be sent.\n")
  } else {
    subject.add(": {tender.title}")
    if known is some(earlier) {
      text.add("This has changed since version {earlier.version}:\n")
    }

    text.add("\n{field_lines(fields_to_send(known, tender), tender)}")
    if notice.says_still_canceled {
      text.add("\nThe tender is still canceled.\n")
    } else if tender.status is :open and notice.is_declined {
      text.add("\nYou declined it, so you'll only hear of its cancellation or a new deadline.\n")
    } else if tender.status is :open and not notice.is_match {
      text.add("\nIt no longer matches your saved interests, but you'll still hear of changes.\n")
    }
  }

  Letter { to, subject: one_line(subject), text, tender: tender.id, version: tender.version, kind }
}

fn field_lines(fields: [Field], tender: Tender) -> Text {
  fields.map(field => "{field.label}: {field.show(tender)}\n").join("")
}

// Names the most important thing that a notice says.
fn kind_of(known: Tender?, tender: Tender) -> Kind {
  earlier = known else return if tender.status is :canceled { :cancellation } else { :whole }
  match (earlier.status, tender.status) {
    (:open, :canceled) => :cancellation
    (:canceled, :open) => :reopening
    else => if earlier.deadline == tender.deadline { :amendment } else { :deadline_change }
  }
}

fn fields_to_send(known: Tender?, tender: Tender) -> List<Field> {
  claim if known is none {
    every field: Field { result.has(field) }
  }

  claim if known is some(earlier) {
    result.has(:status) == (earlier.status != tender.status)
      and result.has(:title) == (earlier.title != tender.title)
      and result.has(:deadline) == (earlier.deadline != tender.deadline)
      and result.has(:value) == (earlier.value != tender.value)
      and result.has(:categories) == (earlier.categories != tender.categories)
      and result.has(:regions) == (earlier.regions != tender.regions)
      and result.has(:description) == (earlier.description != tender.description)
  }

  // Every change to a tender shows in some field.
  claim if known is some(earlier) and earlier.id == tender.id {
    result.is_empty() == earlier.has_same_terms(tender)
  }

  Field.all.filter(field => if known is some(earlier) {
    field.differs(earlier, tender)
  } else {
    true
  })
}

fn Field.differs(self, a: Tender, b: Tender) -> Bool {
  match self {
    :status => a.status != b.status
    :title => a.title != b.title
    :deadline => a.deadline != b.deadline
    :value => a.value != b.value
    :categories => a.categories != b.categories
    :regions => a.regions != b.regions
    :description => a.description != b.description
  }
}

fn Field.show(self, tender: Tender) -> Text {
  match self {
    :status => tender.status.name
    :title => one_line(tender.title)
    :deadline => time.format(tender.deadline).replace(".000Z", "Z")
    :value => if tender.value is some(value) { value.text().with_commas() } else { "not given" }
    :categories => show_codes(tender.categories)
    :regions => show_codes(tender.regions)
    // Later lines are indented, so that none of them can pass for another field.
    :description =>
      or_not_given(tender.description.lines().map(line => one_line(line)).join("\n  "))
  }
}

fn show_codes(codes: [Code]) -> Text {
  or_not_given(one_line(codes.map(code => "{code}").join(", ")))
}

fn or_not_given(take text: Text) -> Text {
  if text.is_blank() { "not given" } else { text }
}

// A line break in a subject could add a header to the mail, and another control character could
// get it refused.
fn one_line(text: Str) -> Text {
  parts = unicode.split_where(text, c => c.is_space() or unicode.category(c) is :control)
  parts.filter(part => not part.is_empty()).join(" ")
}
