// The parties, works and exhibitions that a copy's records refer to.
import ./days { DayCount, Span }

// Each id is a position in one of the register's lists.
pub type PartyId = distinct Int
pub type WorkId = distinct Int
pub type ExhibitionId = distinct Int

// An owner, a borrower, a shipper or a store.
pub data Party {
  name: Text,
  is_private: Bool,  // has asked not to be named in print
  is_gallery: Bool,  // is the gallery itself, or one of its own spaces
}

pub data Work {
  id: Text,  // as it's written in works.csv
  artist: Text,
  title: Text,
  year: Text,  // as it's captioned, which may be "c. 1998"
  medium: Text,
  edition_size: Int,
  rest_days: DayCount,  // in the dark, after each showing
}

pub data Exhibition { title: Text, venue: PartyId, span: Span }
