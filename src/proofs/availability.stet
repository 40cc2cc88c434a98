// Lemmas about the harm that an offer never does.
part of availability

pub proof fn an_offer_leaves_room(
  piece: Piece,
  rest_days: DayCount,
  proposal: Proposal,
  today: Day,
  booking: Booking,
) {
  require obstacle(piece, rest_days, proposal, today) is none
  require piece.bookings.has(booking)

  spec journeys = booking.travel_days + proposal.travel_days

  // An offered copy is never wanted in two places, and there's time to get it between them.
  claim is_apart(booking.span, proposal, journeys)

  // It never hangs twice without its whole rest in between, on top of those journeys.
  claim if booking.kind is :loan or booking.exhibition is not none {
    is_apart(booking.span, proposal, journeys + rest_days)
  }

  // A booking that was any closer would tie the copy up on the later of the two departures.
  spec departure =
    max(proposal.opens - proposal.travel_days, booking.span.first - booking.travel_days)
  prove if commitments.ties_up(piece, booking, rest_days, today, departure) {
    is_committed(piece, rest_days, today, departure)
  }
}

// Until a reservation lapses, its copy is offered only for dates that leave time for both journeys
// and a whole rest between the two showings, whichever comes first.
pub proof fn an_offer_leaves_room_for_a_reservation(
  piece: Piece,
  rest_days: DayCount,
  proposal: Proposal,
  today: Day,
  reservation: Reservation,
) {
  require obstacle(piece, rest_days, proposal, today) is none
  require piece.reservations.has(reservation) and today <= reservation.deadline

  spec theirs = reservation.proposal
  spec gap = theirs.travel_days + proposal.travel_days + rest_days
  claim theirs.opens - proposal.closes > gap or proposal.opens - theirs.closes > gap

  // Otherwise the reservation would keep the copy on the later of the two departures.
  spec departure = max(proposal.opens - proposal.travel_days, theirs.opens - theirs.travel_days)
  prove if commitments.keeps(reservation, rest_days, today, departure) {
    is_committed(piece, rest_days, today, departure)
  }
}

// A copy that a borrower has kept isn't offered for any later date.
pub proof fn a_kept_copy_is_never_offered(
  piece: Piece,
  rest_days: DayCount,
  proposal: Proposal,
  today: Day,
  booking: Booking,
) {
  require piece.bookings.has(booking) and returns.is_overdue(piece, booking, today)
  require booking.span.first <= proposal.closes

  claim obstacle(piece, rest_days, proposal, today) is not none

  returns.an_overdue_copy_is_never_back(piece, booking, today)
  prove commitments.ties_up(piece, booking, rest_days, today, proposal.closes)
}

// A copy that comes back late from a showing has its whole rest after it has really arrived.
pub proof fn a_late_copy_rests_after_it_arrives(
  piece: Piece,
  rest_days: DayCount,
  proposal: Proposal,
  today: Day,
  booking: Booking,
  arrives: Day,
) {
  require obstacle(piece, rest_days, proposal, today) is none
  require piece.bookings.has(booking) and booking.span.first <= proposal.closes
  require booking.kind is :loan or booking.exhibition is not none
  require returns.comes_back_on(piece, booking, arrives)

  claim arrives + rest_days < proposal.opens - proposal.travel_days

  // The rest begins when the copy is back.
  returns.a_copy_is_not_back_before_it_arrives(piece, booking, today, arrives)

  // Otherwise the booking would tie the copy up on the later of the two departures.
  spec departure =
    max(proposal.opens - proposal.travel_days, booking.span.first - booking.travel_days)
  prove if commitments.ties_up(piece, booking, rest_days, today, departure) {
    is_committed(piece, rest_days, today, departure)
  }
}

// An offered copy isn't with a shipper on any day that it's needed.
pub proof fn an_offered_copy_is_never_in_transit(
  piece: Piece,
  rest_days: DayCount,
  proposal: Proposal,
  today: Day,
  day: Day,
) {
  require obstacle(piece, rest_days, proposal, today) is none
  require proposal.opens - proposal.travel_days
    <= day
    <= proposal.closes + proposal.travel_days + rest_days

  claim piece.custody.on(day) is not some(:in_transit(_))

  prove not is_committed(piece, rest_days, today, day)
}

// From the day that an offered copy leaves, there's an owner to ask and a place to fetch it from.
pub proof fn an_offered_copy_has_an_owner_and_whereabouts(
  piece: Piece,
  rest_days: DayCount,
  proposal: Proposal,
  today: Day,
  day: Day,
) {
  require obstacle(piece, rest_days, proposal, today) is none
  require proposal.opens - proposal.travel_days <= day

  claim piece.ownership.on(day) is not none and piece.custody.on(day) is not none
}

// At least `gap` whole days lie between the span and the proposed showing, whichever comes first.
spec fn is_apart(span: Span, proposal: Proposal, gap: Int) -> Bool {
  span.first - proposal.closes > gap or (span.last is some(last) and proposal.opens - last > gap)
}
