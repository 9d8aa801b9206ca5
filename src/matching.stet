// Takes the feed's events in order, and matches tenders on several cores.
import cores
import ./decline { Decline }
import ./feed { Event }
import ./index { Index }
import ./interest { Interest, InterestId, Supplier }
import ./tender { Tender }

pub data Matched { tender: Tender, suppliers: List<Supplier> }
pub type Change = saved(Interest) | removed(InterestId) | published(Matched) | declined(Decline)

// Some events of the feed, and the interests that were saved before them.
pub spec data Batch { saved: Map<InterestId, Interest>, events: List<Event> }

// The interest with this id, as the events before `place` have left it.
pub spec fn Batch.interest_at(self, place: Int, id: InterestId) -> Interest? {
  if not 0 < place <= @events.size { return @saved.get(id) }
  match @events[place - 1] {
    :interest(interest) if interest.id() == id => interest
    :remove_interest(removed) if removed == id => none
    else => @interest_at(place - 1, id)
  }
}

// Says that the index has the interests as the events before `place` have left them.
pub spec fn Batch.has_left(self, place: Int, index: Index) -> Bool {
  every id: InterestId { index.interests.get(id) == @interest_at(place, id) }
}

// Only an event that leaves the interests as they were is dropped.
pub spec fn Batch.makes_change(self, place: Int) -> Bool {
  event = @events.get(place) else return false
  match event {
    :tender(_) | :decline(_) => true
    :interest(interest) => @interest_at(place, interest.id()) != interest
    :remove_interest(id) => @interest_at(place, id) is not none
  }
}

pub spec fn Batch.changes_before(self, place: Int) -> Int {
  claim result >= 0

  if place <= 0 { 0 } else { @changes_before(place - 1) + Int(@makes_change(place - 1)) }
}

// Says that these are the suppliers who'd be found by checking every interest at that place.
pub spec fn Batch.finds(self, place: Int, tender: Tender, suppliers: [Supplier]) -> Bool {
  (every id: InterestId {
    if @interest_at(place, id) is some(interest) and interest.matches(tender, tender.words()) {
      suppliers.has(interest.supplier)
    }
  })
    and every supplier in suppliers {
      any id: InterestId {
        @interest_at(place, id) is some(interest)
          and interest.supplier == supplier
          and interest.matches(tender, tender.words())
      }
    }
}

// Says that this is the right change for the event at that place.
pub spec fn Batch.comes_to(self, place: Int, change: Change) -> Bool {
  opaque
  event = @events.get(place) else return false
  match event {
    :interest(interest) => change is :saved(saved) and saved == interest
    :remove_interest(id) => change is :removed(removed) and removed == id
    :decline(decline) => change is :declined(declined) and declined == decline
    :tender(tender) => change is :published(matched)
      and matched.tender == tender
      and @finds(place, tender, matched.suppliers)
  }
}

// Updates the index, and returns what the events come to, in their order. Each tender is matched
// against the interests as they stood at its place in the feed. It's for the caller to leave out
// those who have declined it.
pub fn resolve(edit index: Index, events: [Event]) -> List<Change> {
  spec batch = Batch { saved: (old index).interests, events }
  claim batch.has_left(events.size, index)
  claim result.size == batch.changes_before(events.size)
  claim every place in 0..events.size {
    if batch.makes_change(place) {
      result.get(batch.changes_before(place)) is some(change) and batch.comes_to(place, change)
    }
  }

  var changes = List<Change>(), tenders = List<Tender>()
  for at, event in events {
    invariant batch.has_left(at, index)
    invariant changes.size + tenders.size == batch.changes_before(at)
    invariant every place in 0..at { batch.is_in_hand(place, index, changes, tenders) }

    match event {
      :tender(tender) => tenders.push(tender)
      :interest(interest) => if index.interests.get(interest.id()) != interest {
        match_all(index, edit tenders, edit changes)
        index.save(interest)
        changes.push(:saved(interest))
      }
      :remove_interest(id) => if index.interests.has(id) {
        match_all(index, edit tenders, edit changes)
        index.remove(id)
        changes.push(:removed(id))
      }
      :decline(decline) => {
        match_all(index, edit tenders, edit changes)
        changes.push(:declined(decline))
      }
    }
  }

  match_all(index, edit tenders, edit changes)
  changes
}

// Says that the event's change has been made, or that it's a tender that the index can still match.
spec fn Batch.is_in_hand(
  self,
  place: Int,
  index: Index,
  changes: [Change],
  tenders: [Tender],
) -> Bool {
  if not @makes_change(place) { return true }
  at = @changes_before(place)
  if at < changes.size { return @comes_to(place, changes[at]) }
  tenders.get(at - changes.size) is some(waiting)
    and @events.get(place) is some(:tender(tender))
    and identical(tender, waiting)
    and @has_left(place, index)
}

// Matches the tenders, and moves them to the end of the changes.
fn match_all(index: Index, edit tenders: List<Tender>, edit changes: List<Change>) {
  claim tenders.size == 0 and changes.size == old changes.size + old tenders.size
  claim every batch: Batch {
    every place in 0..batch.events.size {
      if batch.is_in_hand(place, index, old changes, old tenders) {
        batch.is_in_hand(place, index, changes, [])
      }
    }
  }

  changes.append(cores.map(tenders, tender => Change.published(match_one(index, tender))))
  tenders.clear()
}

fn match_one(index: Index, tender: Tender) -> Matched {
  claim identical(result.tender, tender)
  claim every supplier: Supplier {
    result.suppliers.has(supplier) == index.matches(tender).has(supplier)
  }

  Matched { tender, suppliers: index.matches(tender).into_list().sorted() }
}
