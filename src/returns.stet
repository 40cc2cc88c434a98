// Works out when a copy is back from a loan or a promise, which is when its rest can begin.
part proofs/returns

import ./catalog { PartyId }
import ./days { Day }
import ./piece { Booking, Piece }

// The spec functions say, a day at a time, when a copy is back. They call none of the code that
// works it out.
pub spec fn is_with_borrower(piece: Piece, booking: Booking, day: Day) -> Bool {
  piece.custody.presumed_on(day) is :held_by(holder) and booking.borrowers.has(holder)
}

spec fn is_elsewhere(piece: Piece, booking: Booking, day: Day) -> Bool {
  piece.custody.presumed_on(day) is :held_by(holder) and not booking.borrowers.has(holder)
}

spec fn is_with_owner(piece: Piece, day: Day) -> Bool {
  piece.custody.presumed_on(day) == :held_by(piece.ownership.presumed_on(day))
}

// The copy isn't on a journey, and whoever has it needn't give it up.
spec fn is_released(piece: Piece, booking: Booking, day: Day) -> Bool {
  is_elsewhere(piece, booking, day) or is_with_owner(piece, day)
}

spec fn is_first_day_out(piece: Piece, booking: Booking, day: Day) -> Bool {
  booking.span.first <= day and is_with_borrower(piece, booking, day) and every earlier: Day {
    if booking.span.first <= earlier < day { not is_with_borrower(piece, booking, earlier) }
  }
}

// A borrower got the copy for this booking on `day`, and will have to give it up.
spec fn is_received_on(piece: Piece, booking: Booking, last: Day, day: Day) -> Bool {
  :held_by(holder) = piece.custody.presumed_on(day) else return false
  is_sent_after = any earlier: Day {
    last <= earlier < day and is_elsewhere(piece, booking, earlier)
  }

  is_nearer_to_next = any next in piece.bookings {
    next.borrowers.has(holder) and last < next.span.first and next.span.first - day < day - last
  }

  is_first_day_out(piece, booking, day)
    and not is_with_owner(piece, day)
    and not (is_sent_after and is_nearer_to_next)
}

// The booking is over, and a borrower who got the copy has now given it up or owns it.
spec fn is_done_on(piece: Piece, booking: Booking, last: Day, day: Day) -> Bool {
  last <= day and is_released(piece, booking, day) and every received: Day {
    if is_received_on(piece, booking, last, received) { received <= day }
  }
}

// The records end with a borrower who isn't late yet, and has time to get it back by `day`.
spec fn is_due_by(piece: Piece, booking: Booking, last: Day, today: Day, day: Int) -> Bool {
  stay = piece.custody.latest()
  :held_by(holder) = stay.value else return false
  if today <= last { return max(last, stay.day) + booking.travel_days <= day }

  is_renewed(piece, holder, today) and every other in piece.bookings {
    if other.borrowers.has(holder) and other.span.has(today) {
      other.span.last is some(end)
        and max(end, stay.day) + max(booking.travel_days, other.travel_days) <= day
    }
  }
}

spec fn is_renewed(piece: Piece, holder: PartyId, today: Day) -> Bool {
  any other in piece.bookings { other.borrowers.has(holder) and other.span.has(today) }
}

pub spec fn is_back_by(piece: Piece, booking: Booking, today: Day, day: Int) -> Bool {
  last = booking.span.last else return false
  if day < last + booking.travel_days { return false }
  if every done: Day { not is_done_on(piece, booking, last, done) } {
    return is_due_by(piece, booking, last, today, day)
  }

  any done: Day { done <= day and is_done_on(piece, booking, last, done) }
}

// Returns the day on which the copy is back from a booking, or none if nobody can say yet.
pub fn return_day(piece: Piece, booking: Booking, today: Day) -> Day? {
  claim every day: Day {
    is_back_by(piece, booking, today, day) == (result is some(back) and back <= day)
  }

  // What really happened can make it later than agreed, but never earlier.
  claim if result is some(back) {
    booking.span.last is some(last) and back >= last + booking.travel_days
  }

  // It's back as agreed if it isn't due yet, and no later sale or shipment is on record.
  claim if booking.span.last is some(last) and today <= last and is_settled_by(piece, last) {
    result == last + booking.travel_days
  } by {
    if booking.span.last is some(last) { a_settled_copy_stays_as_it_is(piece, booking, last) }
  }

  // A copy that ends up with someone who isn't a borrower has a day on which it's back.
  claim if result is none
      and booking.span.last is not none
      and piece.custody.latest().value is :held_by(holder) {
    booking.borrowers.has(holder)
  }

  // Nobody counts on a copy that a borrower has kept, without buying it or extending the loan.
  claim if is_overdue(piece, booking, today) { result is none } by {
    an_overdue_copy_is_never_back(piece, booking, today)
  }

  // However it's been extended, a copy that's still out has the whole journey back ahead of it.
  claim if is_still_out(piece, booking) and result is some(back) {
    today + booking.travel_days <= back
  } by {
    a_copy_that_is_still_out_is_never_done(piece, booking)
  }

  // One that the borrower sent back is back as agreed, or when it really arrives if that's later.
  claim every arrives: Day {
    if comes_back_on(piece, booking, arrives) and was_lent_before(piece, booking, arrives) {
      booking.span.last is some(last) and result == max(last + booking.travel_days, arrives)
    }
  }

  last = try booking.span.last
  due = max(last, received_day(piece, booking, last) else last)
  back = release_day(piece, booking, due) else expected_day(piece, booking, last, today)
  max(last + booking.travel_days, try back)
}

spec fn is_settled_by(piece: Piece, day: Day) -> Bool {
  piece.custody.latest().value is :held_by(_)
    and piece.custody.latest().day <= day
    and piece.ownership.latest().day <= day
}

// The booking has ended, and its borrower has no right to keep the copy.
pub spec fn is_overdue(piece: Piece, booking: Booking, today: Day) -> Bool {
  last = booking.span.last else return false
  :held_by(holder) = piece.custody.latest().value else return false
  last < today and is_still_out(piece, booking) and not is_renewed(piece, holder, today)
}

// The records end with a borrower who got the copy for this booking, and hasn't bought it.
spec fn is_still_out(piece: Piece, booking: Booking) -> Bool {
  last = booking.span.last else return false
  :held_by(holder) = piece.custody.latest().value else return false

  // This holds however late it arrived, and however late its records begin.
  has_never_left = every day: Day {
    if day >= last { not is_elsewhere(piece, booking, day) }
  }

  // It may even have been sent after the end, if there's no later booking that it could be for.
  is_only_stay = every day: Day {
    if day >= booking.span.first and is_with_borrower(piece, booking, day) {
      day >= piece.custody.latest().day
    }
  }

  is_last_booking = every other in piece.bookings {
    not other.borrowers.has(holder) or other.span.first <= last
  }

  booking.borrowers.has(holder)
    and (has_never_left or (is_only_stay and is_last_booking))
    and every day: Day {
      if day >= last { not is_with_owner(piece, day) }
    }
}

// From the booking's last day until it reached its owner or an outsider on `arrives`, the copy was
// on the road or with a borrower who didn't own it.
pub spec fn comes_back_on(piece: Piece, booking: Booking, arrives: Day) -> Bool {
  last = booking.span.last else return false
  last <= arrives and is_released(piece, booking, arrives) and every day: Day {
    if last <= day < arrives { not is_released(piece, booking, day) }
  }
}

spec fn was_lent_before(piece: Piece, booking: Booking, arrives: Day) -> Bool {
  any day: Day {
    booking.span.first <= day < arrives and is_with_borrower(piece, booking, day)
  }
}

// Returns the day from which a borrower had the copy for this booking, or none if none ever did.
// That's after the `last` day if the copy came late.
fn received_day(piece: Piece, booking: Booking, last: Day) -> Day? {
  claim if result is some(day) { is_received_on(piece, booking, last, day) }
  claim every day: Day {
    if is_received_on(piece, booking, last, day) { result == day }
  }

  received = try piece.custody.first_day_where(
    booking.span.first,
    custody => custody is :held_by(holder) and booking.borrowers.has(holder),
  )
  borrower = piece.custody.presumed_on(received).keeper()
  if piece.ownership.presumed_on(received) == borrower { return none }

  // A copy that's sent after the end may be meant for the same borrower's next booking.
  is_sent_after = day_elsewhere(piece, booking, last) is some(day) and day < received
  is_for_next = is_sent_after and piece.bookings.any(next => {
    next.borrowers.has(borrower) and last < next.span.first < received + (received - last)
  })

  if is_for_next { none } else { received }
}

// Returns the first day, from `from` on, that the borrowers have given the copy up, or that the one
// who has it owns it.
fn release_day(piece: Piece, booking: Booking, from: Day) -> Day? {
  claim if result is some(first) { from <= first and is_released(piece, booking, first) }
  claim every day: Day {
    if from <= day and is_released(piece, booking, day) { result is some(first) and first <= day }
  }

  given_up = day_elsewhere(piece, booking, from)
  bought = booking.borrowers.filter_map(borrower => day_with_owner(piece, borrower, from)).min()
    else return given_up
  min(bought, given_up else bought)
}

// Returns the first day, from `from` on, that the copy is with someone who isn't a borrower.
fn day_elsewhere(piece: Piece, booking: Booking, from: Day) -> Day? {
  claim if result is some(first) { from <= first and is_elsewhere(piece, booking, first) }
  claim every day: Day {
    if from <= day and is_elsewhere(piece, booking, day) { result is some(first) and first <= day }
  }

  piece.custody.first_day_where(
    from,
    custody => custody is :held_by(holder) and not booking.borrowers.has(holder),
  )
}

spec fn owns_and_has(piece: Piece, party: PartyId, day: Day) -> Bool {
  piece.ownership.presumed_on(day) == party and is_with_owner(piece, day)
}

// Returns the first day, from `from` on, that `party` both owns the copy and has it.
fn day_with_owner(piece: Piece, party: PartyId, from: Day) -> Day? {
  claim if result is some(first) { from <= first and owns_and_has(piece, party, first) }
  claim every day: Day {
    if from <= day and owns_and_has(piece, party, day) { result is some(first) and first <= day }
  }

  var earliest = from
  loop {
    // Each timeline in turn skips ahead, and neither skips a day on which both match.
    invariant from <= earliest and every day: Day {
      if from <= day < earliest { not owns_and_has(piece, party, day) }
    }

    owned = try piece.ownership.first_day_where(earliest, owner => owner == party)
    earliest = try piece.custody.first_day_where(owned, custody => custody == :held_by(party))
    if earliest == owned { return earliest }
  }
}

// Returns when a copy that the borrower isn't done with should be back, or none if it's overdue.
fn expected_day(piece: Piece, booking: Booking, last: Day, today: Day) -> Day? {
  claim every day: Day {
    is_due_by(piece, booking, last, today, day) == (result is some(back) and back <= day)
  }

  stay = piece.custody.latest()
  :held_by(holder) = stay.value else return none
  if today <= last { return max(last, stay.day) + booking.travel_days }

  renewals = piece.bookings.filter(other => other.borrowers.has(holder) and other.span.has(today))
  if renewals.any(renewal => renewal.span.last is none) { return none }
  returns = renewals.filter_map(renewal => {
    max(try renewal.span.last, stay.day) + max(renewal.travel_days, booking.travel_days)
  })

  returns.max()
}
