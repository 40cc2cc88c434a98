// Works out when a copy is back from a loan or a promise, which is when its rest can begin.
import ./days { Day, Span }
import ./piece { Booking, Piece }

// Returns the day on which the copy is back from a booking, or none if nobody can say yet.
pub fn return_day(piece: Piece, booking: Booking, today: Day) -> Day? {
  // What really happened can make it later than agreed, but never earlier.
  claim if result is some(back) {
    booking.span.last is some(last) and back >= last + booking.travel_days
  }

  // It's back as agreed if it isn't due yet, and no later sale or shipment is on record.
  claim if booking.span.last is some(last) and today <= last and is_settled_by(piece, last) {
    result == last + booking.travel_days
  }

  // Nobody counts on a copy that a borrower has kept, without buying it or extending the loan.
  claim if is_overdue(piece, booking, today) { result is none }

  last = try booking.span.last
  max(last + booking.travel_days, try delayed_until(piece, booking, last, today))
}

spec fn is_settled_by(piece: Piece, day: Day) -> Bool {
  piece.custody.latest().value is :held_by(_)
    and piece.custody.latest().day <= day
    and piece.ownership.latest().day <= day
}

spec fn is_overdue(piece: Piece, booking: Booking, today: Day) -> Bool {
  last = booking.span.last else return false
  latest = piece.custody.latest()
  latest.value == :held_by(booking.party)
    and latest.day <= last < today
    and not booking.is_in_house
    and every change in piece.ownership.changes { change.value != booking.party }
    and every other in piece.bookings { other.party != booking.party or not other.span.has(today) }
}

// Follows the copy from a booking's `last` day until the borrower is done with it. Returns `last`
// if the records show no delay, and none if they show no end to it.
fn delayed_until(piece: Piece, booking: Booking, last: Day, today: Day) -> Day? {
  stay = piece.custody.period_on(last) else return last
  :held_by(holder) = stay.value else return stay.span.last
  if holder != booking.party or booking.is_in_house { return last }

  // A borrower who buys the copy may keep it.
  overstay = Span { first: last, last: stay.span.last }
  for owned in piece.ownership.periods() {
    if owned.value == holder and owned.span.overlaps(overstay) {
      return max(last, owned.span.first)
    }
  }

  // Whatever follows a stay is a journey.
  for journey in piece.custody.periods() {
    if journey.span.first > last { return journey.span.last }
  }

  if today <= last { return last }
  renewal = try piece.bookings.first_where(other => other.party == holder and other.span.has(today))
  (try renewal.span.last) + renewal.travel_days
}
