// Takes the feed's events in order, and matches tenders on several cores.
import cores
import ./feed { Event }
import ./index { Index }
import ./interest { Interest, InterestId, Supplier }
import ./tender { Tender }

pub data Matched { tender: Tender, suppliers: List<Supplier> }
pub type Change = saved(Interest) | removed(InterestId) | published(Matched)

// Updates the index, and returns what the events come to, in their order. Each tender is matched
// against the interests as they stood at its place in the feed.
pub fn resolve(edit index: Index, events: [Event]) -> List<Change> {
  var changes = List<Change>(), tenders = List<Tender>()
  for event in events {
    match event {
      :tender(tender) => tenders.push(tender)
      :interest(interest) => if index.interests.get(interest.id()) != interest {
        changes.append(match_all(index, replace(edit tenders, [])))
        index.save(interest)
        changes.push(:saved(interest))
      }
      :remove_interest(id) => if index.interests.has(id) {
        changes.append(match_all(index, replace(edit tenders, [])))
        index.remove(id)
        changes.push(:removed(id))
      }
    }
  }

  changes + match_all(index, tenders)
}

fn match_all(index: Index, tenders: [Tender]) -> List<Change> {
  cores.map(tenders, tender => {
    Change.published(Matched { tender, suppliers: index.matches(tender).into_list().sorted() })
  })
}
