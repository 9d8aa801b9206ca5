// One version of a tender, as the procurement office published it.
import json { Json }
import ./code { Code }
import ./words { Words }

pub type Name = Text where not it.is_blank(), "can't be blank"
pub type Version = Int where it >= 1
pub type Money = Decimal(2) where it >= 0
pub type Status = open | canceled

// An amendment or a cancellation is the whole tender again, with a higher version.
pub data Tender {
  id: Name,
  version: Version,
  status: Status = :open,
  title: Name,
  description: Text = "",
  categories: List<Code> = [],
  regions: List<Code> = [],
  value: Money? = none,
  deadline: Moment,
}

pub Tender is Json

// The words that an interest can exclude.
pub fn Tender.words(self) -> Words { Words.of([@title, @description]) }

// Returns whether two versions differ in nothing but their numbers.
pub fn Tender.has_same_terms(self, other: Tender) -> Bool {
  claim result
    == (@id == other.id
      and @status == other.status
      and @title == other.title
      and @description == other.description
      and @categories == other.categories
      and @regions == other.regions
      and @value == other.value
      and @deadline == other.deadline)

  Tender { ..self, version: other.version } == other
}
