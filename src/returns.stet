// Works out when a copy is back from a loan or a promise, which is when its rest can begin.
part proofs/returns

import ./catalog { PartyId }
import ./days { Day }
import ./piece { Booking, Piece }

// The spec functions say, a day at a time, when a copy is back. They call none of the code that
// works it out.
pub spec fn is_with(piece: Piece, party: PartyId, day: Day) -> Bool {
  piece.custody.presumed_on(day) == :held_by(party)
}

pub spec fn is_elsewhere(piece: Piece, party: PartyId, day: Day) -> Bool {
  piece.custody.presumed_on(day) is :held_by(holder) and holder != party
}

pub spec fn is_on_the_road(piece: Piece, day: Day) -> Bool {
  piece.custody.presumed_on(day) is :in_transit(_)
}

pub spec fn is_owned_by(piece: Piece, party: PartyId, day: Day) -> Bool {
  piece.ownership.presumed_on(day) == party
}

spec fn is_first_day_with(piece: Piece, party: PartyId, from: Day, day: Day) -> Bool {
  from <= day and is_with(piece, party, day) and every earlier: Day {
    if from <= earlier < day { not is_with(piece, party, earlier) }
  }
}

// The borrower got the copy for this booking on `day`, and will have to give it up.
spec fn is_received_on(piece: Piece, booking: Booking, last: Day, day: Day) -> Bool {
  party = booking.party
  is_sent_after = any earlier: Day {
    last <= earlier < day and is_elsewhere(piece, party, earlier)
  }

  is_nearer_to_next = any next in piece.bookings {
    next.party == party and last < next.span.first and next.span.first - day < day - last
  }

  is_first_day_with(piece, party, booking.span.first, day)
    and not booking.is_in_house
    and not is_owned_by(piece, party, max(last, day))
    and not (is_sent_after and is_nearer_to_next)
}

// The booking is over, and a borrower who got the copy has now given it up or owns it.
spec fn is_done_on(piece: Piece, booking: Booking, last: Day, day: Day) -> Bool {
  is_released = is_elsewhere(piece, booking.party, day) or is_owned_by(piece, booking.party, day)
  last <= day and every received: Day {
    if is_received_on(piece, booking, last, received) { received <= day and is_released }
  }
}

// The records end with the borrower, who isn't late yet, and has time to get it back by `day`.
spec fn is_due_by(piece: Piece, booking: Booking, last: Day, today: Day, day: Int) -> Bool {
  stay = piece.custody.latest()
  if stay.value is :in_transit(_) { return false }
  if today <= last { return max(last, stay.day) + booking.travel_days <= day }

  is_renewed(piece, booking.party, today) and every other in piece.bookings {
    if other.party == booking.party and other.span.has(today) {
      other.span.last is some(end)
        and max(end, stay.day) + max(booking.travel_days, other.travel_days) <= day
    }
  }
}

pub spec fn is_renewed(piece: Piece, party: PartyId, today: Day) -> Bool {
  any other in piece.bookings { other.party == party and other.span.has(today) }
}

pub spec fn is_back_by(piece: Piece, booking: Booking, today: Day, day: Int) -> Bool {
  last = booking.span.last else return false
  if day < last + booking.travel_days { return false }
  if every done: Day { not is_done_on(piece, booking, last, done) } {
    return is_due_by(piece, booking, last, today, day)
  }

  any done: Day {
    is_done_on(piece, booking, last, done) and has_landed(piece, done, day)
  }
}

// Any journey that was under way on `from` has ended by `until`.
spec fn has_landed(piece: Piece, from: Day, until: Int) -> Bool {
  any day: Day { from <= day <= until and not is_on_the_road(piece, day) }
}

// Returns the day on which the copy is back from a booking, or none if nobody can say yet.
pub fn return_day(piece: Piece, booking: Booking, today: Day) -> Day? {
  claim every day: Day {
    is_back_by(piece, booking, today, day) == (result is some(back) and back <= day)
  }

  // What really happened can make it later than agreed, but never earlier.
  claim if result is some(back) {
    booking.span.last is some(last) and back >= last + booking.travel_days
  }

  // It's back as agreed if it isn't due yet, and no later sale or shipment is on record.
  claim if booking.span.last is some(last) and today <= last and is_settled_by(piece, last) {
    result == last + booking.travel_days
  }

  // Nobody counts on a copy that a borrower has kept, without buying it or extending the loan.
  claim if is_overdue(piece, booking, today) { result is none } by {
    an_overdue_copy_is_never_back(piece, booking, today)
  }

  // However it's been extended, a copy that's still out has the whole journey back ahead of it.
  claim if is_still_out(piece, booking) and result is some(back) {
    today + booking.travel_days <= back
  } by {
    a_copy_that_is_still_out_is_never_done(piece, booking)
  }

  // One that the borrower sent back is back as agreed, or when it really arrives if that's later.
  claim every arrives: Day {
    if comes_back_on(piece, booking, arrives) and was_lent_before(piece, booking, arrives) {
      booking.span.last is some(last) and result == max(last + booking.travel_days, arrives)
    }
  }

  last = try booking.span.last
  agreed = last + booking.travel_days
  done = done_day(piece, booking, last)
    else return max(agreed, try expected_day(piece, booking, last, today))
  landed = try landing_day(piece, done)
  max(agreed, landed)
}

spec fn is_settled_by(piece: Piece, day: Day) -> Bool {
  piece.custody.latest().value is :held_by(_)
    and piece.custody.latest().day <= day
    and piece.ownership.latest().day <= day
}

// The booking has ended, and its borrower has no right to keep the copy.
pub spec fn is_overdue(piece: Piece, booking: Booking, today: Day) -> Bool {
  last = booking.span.last else return false
  last < today and is_still_out(piece, booking) and not is_renewed(piece, booking.party, today)
}

// The records end with a borrower who got the copy for this booking, and hasn't bought it.
pub spec fn is_still_out(piece: Piece, booking: Booking) -> Bool {
  last = booking.span.last else return false
  party = booking.party

  // This holds however late it arrived, and however late its records begin.
  has_never_left = every day: Day {
    if day >= last { not is_elsewhere(piece, party, day) }
  }

  // It may even have been sent after the end, if there's no later booking that it could be for.
  is_only_stay = every day: Day {
    if day >= booking.span.first and is_with(piece, party, day) {
      day >= piece.custody.latest().day
    }
  }

  is_last_booking = every other in piece.bookings {
    other.party != party or other.span.first <= last
  }

  piece.custody.latest().value == :held_by(party)
    and (has_never_left or (is_only_stay and is_last_booking))
    and not booking.is_in_house
    and every day: Day {
      if day >= last { not is_owned_by(piece, party, day) }
    }
}

// From the booking's last day until it reached someone else on `arrives`, the copy was on the road
// or with a borrower who didn't own it.
pub spec fn comes_back_on(piece: Piece, booking: Booking, arrives: Day) -> Bool {
  last = booking.span.last else return false
  party = booking.party
  last <= arrives
    and is_elsewhere(piece, party, arrives)
    and not booking.is_in_house
    and every day: Day {
      if last <= day < arrives {
        not is_elsewhere(piece, party, day) and not is_owned_by(piece, party, day)
      }
    }
}

spec fn was_lent_before(piece: Piece, booking: Booking, arrives: Day) -> Bool {
  any day: Day {
    booking.span.first <= day < arrives and is_with(piece, booking.party, day)
  }
}

// Returns the day, from the booking's `last` on, by which the borrower has given the copy up or
// bought it, or none if that isn't on record.
fn done_day(piece: Piece, booking: Booking, last: Day) -> Day? {
  claim if result is some(done) { is_done_on(piece, booking, last, done) }
  claim every day: Day {
    if is_done_on(piece, booking, last, day) { result is some(done) and done <= day }
  }

  received = received_day(piece, booking, last) else return last
  due = max(last, received)
  given_up = day_elsewhere(piece, booking.party, due)
  bought =
    piece.ownership.first_day_where(due, owner => owner == booking.party) else return given_up
  min(bought, given_up else bought)
}

// Returns the day from which the borrower had the copy for this booking, or none if it never did.
// That's after the `last` day if the copy came late.
fn received_day(piece: Piece, booking: Booking, last: Day) -> Day? {
  claim if result is some(day) { is_received_on(piece, booking, last, day) }
  claim every day: Day {
    if is_received_on(piece, booking, last, day) { result == day }
  }

  if booking.is_in_house { return none }
  received = try piece.custody.first_day_where(
    booking.span.first,
    custody => custody == :held_by(booking.party),
  )
  if piece.ownership.presumed_on(max(last, received)) == booking.party { return none }

  // A copy that's sent after the end may be meant for the same party's next booking.
  is_sent_after = day_elsewhere(piece, booking.party, last) is some(day) and day < received
  is_for_next = is_sent_after and piece.bookings.any(next => {
    next.party == booking.party and last < next.span.first < received + (received - last)
  })

  if is_for_next { none } else { received }
}

// Returns the first day, from `from` on, that the copy is with someone other than `borrower`.
fn day_elsewhere(piece: Piece, borrower: PartyId, from: Day) -> Day? {
  claim if result is some(first) { from <= first and is_elsewhere(piece, borrower, first) }
  claim every day: Day {
    if from <= day and is_elsewhere(piece, borrower, day) { result is some(first) and first <= day }
  }

  piece.custody.first_day_where(from, custody => custody is :held_by(holder) and holder != borrower)
}

// Returns the first day, from `from` on, that the copy isn't on a journey.
fn landing_day(piece: Piece, from: Day) -> Day? {
  claim if result is some(first) { from <= first and not is_on_the_road(piece, first) }
  claim every day: Day {
    if from <= day and not is_on_the_road(piece, day) { result is some(first) and first <= day }
  }

  piece.custody.first_day_where(from, custody => custody is :held_by(_))
}

// Returns when a copy that the borrower isn't done with should be back, or none if it's overdue.
fn expected_day(piece: Piece, booking: Booking, last: Day, today: Day) -> Day? {
  claim every day: Day {
    is_due_by(piece, booking, last, today, day) == (result is some(back) and back <= day)
  }

  stay = piece.custody.latest()
  if stay.value is :in_transit(_) { return none }
  if today <= last { return max(last, stay.day) + booking.travel_days }

  renewals = piece.bookings.filter(other => other.party == booking.party and other.span.has(today))
  if renewals.any(renewal => renewal.span.last is none) { return none }
  renewals
    .filter_map(renewal => {
      max(try renewal.span.last, stay.day) + max(renewal.travel_days, booking.travel_days)
    })
    .max()
}
