// Helpers that several modules' tests share.
import ./availability { Proposal }
import ./catalog { PartyId, WorkId }
import ./days { Day, Span }
import ./piece { Booking, Journey, Piece, Reservation, Sale, Shipment }

pub const gallery = PartyId(0)
pub const museum = PartyId(1)
pub const collector = PartyId(2)
pub const shipper = PartyId(3)

pub fn day(date: Str) -> Day { days.parse_day(date) else panic("{date} isn't a date") }

pub fn span(first: Str, last: Str) -> Span { Span { first: day(first), last: day(last) } }

pub fn onward(first: Str) -> Span { Span { first: day(first), last: none } }

// A copy that the gallery has owned and held since the start of 2020.
pub fn stock_piece() -> Piece { Piece.new(WorkId(0), 1, day("2020-01-01"), gallery, gallery) }

pub fn sale(date: Str, seller: PartyId, buyer: PartyId) -> Sale {
  Sale { day: day(date), seller, buyer }
}

pub fn shipment(from: PartyId, to: PartyId, when: Span) -> Shipment {
  Shipment { journey: Journey { shipper, from, to }, departs: when.first, arrives: when.last }
}

// A loan to the museum, which is five days away.
pub fn loan(when: Span) -> Booking {
  Booking {
    kind: :loan,
    party: museum,
    exhibition: none,
    span: when,
    travel_days: 5,
    borrowers: [museum],
  }
}

pub fn march_loan() -> Booking { loan(span("2026-03-01", "2026-03-31")) }

pub fn proposal(opens: Str, closes: Str) -> Proposal {
  Proposal { opens: day(opens), closes: day(closes), travel_days: 7 }
}

// A reservation for the fall.
pub fn coastlines() -> Reservation {
  Reservation {
    number: 1,
    name: "Coastlines",
    proposal: proposal("2027-09-01", "2027-11-30"),
    deadline: day("2027-02-06"),
  }
}
