// Works out when a copy is back from a loan or a promise, which is when its rest can begin.
import ./catalog { PartyId }
import ./days { Day }
import ./piece { Booking, Piece }

// Returns the day on which the copy is back from a booking, or none if nobody can say yet.
pub fn return_day(piece: Piece, booking: Booking, today: Day) -> Day? {
  // What really happened can make it later than agreed, but never earlier.
  claim if result is some(back) {
    booking.span.last is some(last) and back >= last + booking.travel_days
  }

  // It's back as agreed if it isn't due yet, and no later sale or shipment is on record.
  claim if booking.span.last is some(last) and today <= last and is_settled_by(piece, last) {
    result == last + booking.travel_days
  }

  // Nobody counts on a copy that a borrower has kept, without buying it or extending the loan.
  claim if is_overdue(piece, booking, today) { result is none }

  last = try booking.span.last
  agreed = last + booking.travel_days
  done = done_day(piece, booking, last)
    else return max(agreed, try expected_day(piece, booking, last, today))
  landed = try landing_day(piece, done)
  max(agreed, landed)
}

spec fn is_settled_by(piece: Piece, day: Day) -> Bool {
  piece.custody.latest().value is :held_by(_)
    and piece.custody.latest().day <= day
    and piece.ownership.latest().day <= day
}

spec fn is_overdue(piece: Piece, booking: Booking, today: Day) -> Bool {
  last = booking.span.last else return false
  latest = piece.custody.latest()
  latest.value == :held_by(booking.party)
    and latest.day <= last < today
    and not booking.is_in_house
    and every change in piece.ownership.changes { change.value != booking.party }
    and every other in piece.bookings { other.party != booking.party or not other.span.has(today) }
}

// Returns the day, from the booking's `last` on, by which the borrower has given the copy up or
// bought it, or none if that isn't on record.
fn done_day(piece: Piece, booking: Booking, last: Day) -> Day? {
  received = received_day(piece, booking, last) else return last
  due = max(last, received)
  given_up = day_elsewhere(piece, booking.party, due)
  bought =
    piece.ownership.first_day_where(due, owner => owner == booking.party) else return given_up
  min(bought, given_up else bought)
}

// Returns the day from which the borrower had the copy for this booking, or none if it never did.
// That's after the `last` day if the copy came late, or if its records begin late.
fn received_day(piece: Piece, booking: Booking, last: Day) -> Day? {
  if booking.is_in_house { return none }
  received = try piece.custody.first_day_where(
    booking.span.first,
    custody => custody == :held_by(booking.party),
  )
  if piece.ownership.on(max(last, received)) == booking.party { return none }

  // A copy that's sent after the end may be meant for the same party's next booking.
  is_sent_after = day_elsewhere(piece, booking.party, last) is some(day) and day < received
  is_for_next = is_sent_after and piece.bookings.any(next => {
    next.party == booking.party and last < next.span.first < received + (received - last)
  })

  if is_for_next { none } else { received }
}

// Returns the first day, from `from` on, that the copy is with someone other than `borrower`.
fn day_elsewhere(piece: Piece, borrower: PartyId, from: Day) -> Day? {
  piece.custody.first_day_where(from, custody => custody is :held_by(holder) and holder != borrower)
}

// Returns the first day, from `from` on, that the copy isn't on a journey.
fn landing_day(piece: Piece, from: Day) -> Day? {
  if piece.custody.on(from) is none { return from }
  piece.custody.first_day_where(from, custody => custody is :held_by(_))
}

// Returns when a copy that the borrower isn't done with should be back, or none if it's overdue.
fn expected_day(piece: Piece, booking: Booking, last: Day, today: Day) -> Day? {
  stay = piece.custody.latest()
  if stay.value is :in_transit(_) { return none }
  if today <= last { return max(last, stay.day) + booking.travel_days }

  var latest: Day? = none
  for renewal in piece.bookings {
    if renewal.party != booking.party or not renewal.span.has(today) { continue }
    back = max(try renewal.span.last, stay.day) + renewal.travel_days
    latest = max(back, latest else back)
  }

  latest
}
