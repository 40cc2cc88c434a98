// Decides whether a copy is free for a proposed exhibition.
part proofs/availability

import ./commitments { Commitment, is_committed }
import ./days { Day, DayCount, Span }
import ./piece { Booking, Piece, Reservation }
import ./returns

pub data Proposal {
  opens: Day,
  closes: Day,
  travel_days: DayCount,  // each way
} where opens <= closes

pub fn Proposal.showing(self) -> Span { Span { first: @opens, last: @closes } }

// The days from leaving until coming back.
pub fn Proposal.trip(self) -> Span { @whole_period(rest_days: 0) }

pub fn Proposal.whole_period(self, rest_days: DayCount) -> Span {
  Span { first: @opens - @travel_days, last: @closes + @travel_days + rest_days }
}

// What keeps a copy from a proposal.
pub type Obstacle = committed(Commitment) | before_records(since: Day)

pub fn Obstacle.label(self) -> Text {
  match self {
    :committed(commitment) => commitment.reason.label
    :before_records(_) => "No record yet"
  }
}

// The copy's records have begun by the day that it would leave, and nothing else needs it.
pub spec fn is_free(piece: Piece, rest_days: Int, proposal: Proposal, today: Day) -> Bool {
  piece.ownership.first_day() <= proposal.opens - proposal.travel_days
    and is_uncommitted(piece, rest_days, proposal, today)
}

// The copy is uncommitted on every day of travel, showing and rest.
spec fn is_uncommitted(piece: Piece, rest_days: Int, proposal: Proposal, today: Day) -> Bool {
  leaves = proposal.opens - proposal.travel_days
  back = proposal.closes + proposal.travel_days
  every day: Day {
    if leaves <= day <= back + rest_days { not is_committed(piece, rest_days, today, day) }
  }
}

// Returns what best explains why the copy can't be offered, or none if it can.
pub fn obstacle(piece: Piece, rest_days: DayCount, proposal: Proposal, today: Day) -> Obstacle? {
  claim (result is none) == is_free(piece, rest_days, proposal, today)

  // The records' first day is the reason only if no commitment is one too.
  claim if result is some(:before_records(since)) {
    since == piece.ownership.first_day() and is_uncommitted(piece, rest_days, proposal, today)
  }

  needed = proposal.whole_period(rest_days)
  clash = commitments.of_piece(piece, rest_days, today)
    .filter(commitment => commitment.span.overlaps(needed))
    .min_by(commitment => Int(commitment.reason))
  if clash is some(commitment) { return :committed(commitment) }

  since = piece.ownership.first_day()
  if needed.first < since { :before_records(since) } else { none }
}
