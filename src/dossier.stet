// One tender's versions, and what each supplier has been told of it.
//
// Notices aren't queued up for each version. A supplier's next one is worked out when its turn
// comes, from what they know and how the tender stands, and only one is under way at a time.
import ./interest { Supplier }
import ./tender { Tender }

// `at` and `since` are positions in the dossier's versions.
pub data Notice {
  at: Size,
  since: Size?,  // The version that the supplier knows, or none to send the whole tender.
  is_match: Bool,  // Whether the tender still matches one of the supplier's interests.
  is_short: Bool = false,  // Whether it has only the status and the deadline.
  is_declined: Bool = false,  // Whether the supplier had declined the tender before it began.
  // Whether it reminds them of a cancellation that they know of.
  says_still_canceled: Bool = false,
}

// Earlier releases never said that a tender is still canceled.
pub fn Notice.in_old_wording(self) -> Notice { Notice { ..self, says_still_canceled: false } }

pub type Outcome = delivered | refused

// A supplier's latest notice. Until it has an outcome, it may or may not have reached them.
pub data Contact {
  notice: Notice,
  outcome: Outcome?,
  told: Size?,  // The position of the last version that they were delivered, short or not.
}

// Says that the supplier has all of the notice's version.
pub spec fn Contact.is_complete(self) -> Bool { @outcome == :delivered and not @notice.is_short }

// Only a delivery changes what the supplier has been told.
pub spec fn Contact.ended(self, outcome: Outcome) -> Contact {
  Contact { notice: @notice, outcome, told: if outcome is :delivered { @notice.at } else { @told } }
}

// How a version that has just arrived compares with those in the dossier.
pub type Arrival = newer | repeated | outdated | conflicting

pub type Dossier {
  pub readonly versions: List<Tender>,
  pub readonly matches: Set<Supplier>,  // The latest version's, and those whom a request picked.
  pub readonly contacts: Map<Supplier, Contact>,
  pub readonly declined: Set<Supplier>,
} where versions.size > 0
  claim every supplier in @declined { not @matches.has(supplier) }
  claim every later in 0..@versions.size {
    every earlier in 0..later { @versions[earlier].version < @versions[later].version }
  }
  claim every _, contact in @contacts { contact.notice.at < @versions.size }
  claim every _, contact in @contacts {
    if contact.notice.since is some(known) { known < contact.notice.at }
  }
  claim every _, contact in @contacts {
    if contact.outcome == :delivered {
      contact.told == contact.notice.at
    } else {
      (contact.told else 0) <= contact.notice.at
        and (contact.notice.since is none or contact.notice.since == contact.told)
    }
  }
  claim every method { @follows(old self) }
  claim every method except [decline] { identical(@declined, old @declined) }

// Says that history is never rewritten, nobody who was contacted is forgotten or taken back to an
// older version, and a notice that's under way isn't replaced.
pub spec fn Dossier.follows(self, before: Dossier) -> Bool {
  before.versions.size <= @versions.size
    and (every at, tender in before.versions { @versions[at] == tender })
    and every supplier, was in before.contacts {
      @contacts.get(supplier) is some(contact)
        and contact.notice.at >= was.notice.at
        and (was.outcome is not none or contact.notice == was.notice)
    }
}

// Says that the last letter that the supplier was delivered has another deadline than the latest
// version, or lacks its cancellation.
pub spec fn Dossier.is_due_warning(self, supplier: Supplier) -> Bool {
  @told(supplier) is some(at)
    and @versions.get(at) is some(known)
    and (known.deadline != @latest().deadline
      or (@latest().status is :canceled and known.status is not :canceled))
}

// Says that the notice is of a canceled version, for a supplier who knows of a cancellation.
pub spec fn Dossier.is_change_to_canceled(self, notice: Notice) -> Bool {
  @versions.get(notice.at)?.status == :canceled
    and notice.since is some(known)
    and @versions.get(known)?.status == :canceled
}

// Says that a decline spares the supplier any letter, as none is under way and no warning is due.
pub spec fn Dossier.spares(self, supplier: Supplier) -> Bool {
  @declined.has(supplier) and not @is_sending_to(supplier) and not @is_due_warning(supplier)
}

// `declined` has those who declined the tender before it was published.
pub fn Dossier.new(
  take tender: Tender,
  matches: [Supplier],
  take declined: Set<Supplier> = Set(),
) -> Dossier {
  claim result.versions == [old tender] and result.contacts.is_empty()
  claim identical(result.declined, old declined)
  claim every supplier: Supplier {
    result.matches.has(supplier) == (matches.has(supplier) and not (old declined).has(supplier))
  }

  Dossier { versions: [tender], matches: all_but(matches, declined), contacts: Map(), declined }
}

fn all_but(suppliers: [Supplier], declined: Set<Supplier>) -> Set<Supplier> {
  var rest = Set.of(suppliers)
  if not declined.is_empty() { rest.retain(supplier => not declined.has(supplier)) }
  rest
}

pub fn Dossier.latest(self) -> read Tender {
  claim @versions.has(result) and every other in @versions { other.version <= result.version }

  @versions[@versions.size - 1]
}

pub fn Dossier.compare(self, tender: Tender) -> Arrival {
  claim (result is :newer) == every known in @versions { known.version < tender.version }
  claim (result is :repeated) == @versions.has(tender)
  claim (result is :conflicting)
    == any known in @versions { known.version == tender.version and known != tender }

  if tender.version > @latest().version { return :newer }
  known = @versions.first_where(each => each.version == tender.version) else return :outdated
  if known == tender { :repeated } else { :conflicting }
}

pub fn Dossier.amend(edit self, take tender: Tender, matches: [Supplier]) {
  require tender.version > @latest().version
  claim @versions == old @versions + [old tender] and identical(@contacts, old @contacts)
  claim every supplier: Supplier {
    @matches.has(supplier) == (matches.has(supplier) and not @declined.has(supplier))
  }

  @versions.push(tender)
  @matches = all_but(matches, @declined)
}

// Adds suppliers whom the latest version has come to match since it was published.
pub fn Dossier.add_matches(edit self, suppliers: [Supplier]) {
  proved require every supplier in suppliers { not @declined.has(supplier) }
  claim @versions == old @versions and identical(@contacts, old @contacts)
  claim every supplier: Supplier {
    @matches.has(supplier) == ((old @matches).has(supplier) or suppliers.has(supplier))
  }

  @matches.extend(suppliers)
}

pub fn Dossier.decline(edit self, supplier: Supplier) {
  claim @versions == old @versions and identical(@contacts, old @contacts)
  claim every other: Supplier {
    @declined.has(other) == ((old @declined).has(other) or other == supplier)
      and @matches.has(other) == ((old @matches).has(other) and other != supplier)
  }

  @declined.add(supplier)
  @matches.swap_remove(supplier)
}

// Returns whether the supplier has a letter of the tender: delivered, waiting, under way or
// refused.
pub fn Dossier.has_letter_for(self, supplier: Supplier) -> Bool {
  claim result == (@contacts.has(supplier) or @owed_to(supplier) is not none)

  @matches.has(supplier) or @contacts.has(supplier)
}

pub fn Dossier.rules_out_pick(self, supplier: Supplier) -> Bool {
  @has_letter_for(supplier) or @declined.has(supplier)
}

pub fn Dossier.told(self, supplier: Supplier) -> Size? { (try @contacts.get(supplier)).told }

// Everyone who was told of a tender is sent its cancellation or its new deadline, so a decline
// stops any new notice but those.
fn Dossier.withholds_from(self, supplier: Supplier) -> Bool {
  if not @declined.has(supplier) or @is_sending_to(supplier) { return false }
  known = @versions[@told(supplier) else return true]
  is_newly_canceled = known.status is :open and @latest().status is :canceled
  known.deadline == @latest().deadline and not is_newly_canceled
}

// Returns the notice that the supplier is owed, or none if they're up to date.
pub fn Dossier.owed_to(self, supplier: Supplier) -> Notice? {
  // A newcomer is owed the whole of the latest version, if it matches, and otherwise nothing.
  claim if not @contacts.has(supplier) { (result is not none) == @matches.has(supplier) }
  claim if not @contacts.has(supplier) and result is some(notice) {
    notice.since is none and notice.at == @versions.size - 1
  }

  // Everyone who was told is owed a cancellation or a new deadline. Someone who has declined is
  // owed nothing else, apart from a notice that's under way.
  claim if @is_due_warning(supplier) { result is not none }
  claim if @spares(supplier) { result is none }

  // Nobody else who may have heard of the tender is left with a wrong status or deadline.
  claim if result is none and @contacts.get(supplier) is some(last) and not @spares(supplier) {
    last.is_complete()
      and @versions[last.notice.at].status == @latest().status
      and @versions[last.notice.at].deadline == @latest().deadline
  }

  // Nobody is owed an older version than they may have.
  claim if result is some(notice) and @contacts.get(supplier) is some(last) {
    notice.at < @versions.size and @versions[notice.at].version >= @versions[last.notice.at].version
  }

  // After a full delivery, the next notice is of a newer version, and starts from the one
  // delivered.
  claim if result is some(notice) and @contacts.get(supplier) is some(last) and last.is_complete() {
    notice.since == last.notice.at and last.notice.at < notice.at == @versions.size - 1
  }

  // Unless they're spared it, someone who was told is owed news of any change to the terms, and
  // nothing if there's none.
  claim if @contacts.get(supplier) is some(last) and last.is_complete() and not @spares(supplier) {
    (result is none) == @versions[last.notice.at].has_same_terms(@latest())
  }

  // A notice with no outcome is owed again unchanged, and a refusal or a short notice is followed
  // by the whole tender.
  claim if @contacts.get(supplier) is some(last) and last.outcome is none { result == last.notice }
  claim if @contacts.get(supplier) is some(last)
      and last.outcome is not none
      and not last.is_complete()
      and not @spares(supplier) {
    result is some(notice) and notice.since is none and notice.at == @versions.size - 1
  }

  // A new notice says truly whether the tender still matches or was declined, and isn't short.
  claim if result is some(notice) and not @is_sending_to(supplier) {
    notice.is_match == @matches.has(supplier)
      and notice.is_declined == @declined.has(supplier)
      and not notice.is_short
      and notice.says_still_canceled == @is_change_to_canceled(notice)
  }

  if @withholds_from(supplier) { return none }
  whole = Notice {
    at: @versions.size - 1,
    since: none,
    is_match: @matches.has(supplier),
    is_declined: @declined.has(supplier),
  }

  contact = @contacts.get(supplier) else return if whole.is_match { whole } else { none }
  known = contact.notice.at
  match contact.outcome {
    // It's sent again just as it was, so that the mail service can recognize a repeat.
    none => contact.notice
    // An earlier try may have got through, so there's no telling which version they know.
    some(:refused) => whole
    some(:delivered) if contact.notice.is_short => whole
    some(:delivered) if @versions[known].has_same_terms(@latest()) => none
    some(:delivered) => @change_since(known, whole)
  }
}

// Makes a notice of the latest version into one for a supplier who knows the version at `known`.
fn Dossier.change_since(self, known: Size, notice: Notice) -> Notice {
  says_still_canceled = @versions[known].status is :canceled and @latest().status is :canceled
  Notice { ..notice, since: known, says_still_canceled }
}

// Returns whether the last letter that the supplier was delivered has another status or deadline
// than the latest version.
pub fn Dossier.is_misled(self, supplier: Supplier) -> Bool {
  known = @versions[@told(supplier) else return false]
  known.status != @latest().status or known.deadline != @latest().deadline
}

// Returns the short notice of the latest version that may go in place of the one that's owed.
pub fn Dossier.short_notice_to(self, supplier: Supplier) -> Notice? {
  spec last = @contacts.get(supplier)
  spec is_misled = @told(supplier) is some(at)
    and (@versions[at].status != @latest().status or @versions[at].deadline != @latest().deadline)

  // A new one follows a refusal of the latest version, for just those who have been left with
  // another status or deadline, and whom no decline spares.
  claim if not @is_sending_to(supplier) {
    (result is not none)
      == (is_misled
        and not @spares(supplier)
        and last is some(contact)
        and contact.outcome == :refused
        and not contact.notice.is_short
        and contact.notice.at == @versions.size - 1)
  }

  claim if result is some(notice) {
    notice.is_short
      and notice.at == @versions.size - 1
      and if @is_sending_to(supplier) {
        notice == last?.notice
      } else {
        notice.since == @told(supplier)
          and notice.says_still_canceled == @is_change_to_canceled(notice)
      }
  }

  contact = try @contacts.get(supplier)
  notice = contact.notice
  if notice.at < @versions.size - 1 { return none }
  if notice.is_short {
    return if contact.outcome is none { notice } else { none }
  }

  if contact.outcome != :refused or @withholds_from(supplier) or not @is_misled(supplier) {
    return none
  }

  @change_since(try contact.told, Notice { ..notice, is_short: true })
}

// Says that the notice is the one under way, or else is one of the two that can be next, with
// either wording.
pub spec fn Dossier.may_begin(self, supplier: Supplier, notice: Notice) -> Bool {
  if @is_sending_to(supplier) { return @owed_to(supplier) == notice }
  @owed_to(supplier)?.in_old_wording() == notice.in_old_wording()
    or @short_notice_to(supplier)?.in_old_wording() == notice.in_old_wording()
}

// No other notice can follow this one until `finish` is called.
pub fn Dossier.begin(edit self, supplier: Supplier, notice: Notice) {
  proved require @may_begin(supplier, notice)
  claim @contacts.get(supplier)
    == Contact { notice, outcome: none, told: (old self).told(supplier) }
  claim @versions == old @versions and identical(@matches, old @matches)
  claim every other: Supplier {
    other == supplier or @contacts.get(other) == (old @contacts).get(other)
  }

  @contacts[supplier] = Contact { notice, outcome: none, told: @told(supplier) }
}

pub fn Dossier.is_sending_to(self, supplier: Supplier) -> Bool {
  @contacts.get(supplier) is some(contact) and contact.outcome is none
}

pub fn Dossier.finish(edit self, supplier: Supplier, outcome: Outcome) {
  require @is_sending_to(supplier)
  claim @contacts.get(supplier) == (old @contacts)[supplier].ended(outcome)
  claim @versions == old @versions and identical(@matches, old @matches)
  claim every other: Supplier {
    other == supplier or @contacts.get(other) == (old @contacts).get(other)
  }

  edit contact = @contacts[supplier]
  contact.outcome = outcome
  if outcome is :delivered { contact.told = contact.notice.at }
}

// Returns everyone who is owed a notice.
pub fn Dossier.owed_suppliers(self) -> List<Supplier> {
  claim every supplier: Supplier { result.has(supplier) == (@owed_to(supplier) is not none) }
  claim result.all_distinct(supplier => supplier)

  newcomers = @matches.keys().filter(supplier => not @contacts.has(supplier))
  prove newcomers.all_distinct(supplier => supplier)
  audience = @contacts.keys() + newcomers
  prove audience.all_distinct(supplier => supplier)
  audience.filter(supplier => @owed_to(supplier) is not none)
}
