// Lemmas about the day of return.
part of returns

pub proof fn an_overdue_copy_is_never_back(piece: Piece, booking: Booking, today: Day) {
  require is_overdue(piece, booking, today)

  claim every day: Day { not is_back_by(piece, booking, today, day) }

  a_copy_that_is_still_out_is_never_done(piece, booking)
}

proof fn a_copy_that_is_still_out_is_never_done(piece: Piece, booking: Booking) {
  require is_still_out(piece, booking)

  claim booking.span.last is some(last)
    and every day: Day { not is_done_on(piece, booking, last, day) }

  a_stay_has_a_first_day(piece, booking, max(booking.span.first, piece.custody.latest().day))
}

pub proof fn a_copy_is_not_back_before_it_arrives(
  piece: Piece,
  booking: Booking,
  today: Day,
  arrives: Day,
) {
  require comes_back_on(piece, booking, arrives)

  claim every day: Day {
    if is_back_by(piece, booking, today, day) { arrives <= day }
  }
}

proof fn a_stay_has_a_first_day(piece: Piece, booking: Booking, day: Day) {
  require booking.span.first <= day and is_with_borrower(piece, booking, day)
  claim any first: Day { first <= day and is_first_day_out(piece, booking, first) }

  decreases day - booking.span.first

  prove every earlier: Day {
    if booking.span.first <= earlier < day and is_with_borrower(piece, booking, earlier) {
      any first: Day { first <= day and is_first_day_out(piece, booking, first) }
    }
  } by {
    a_stay_has_a_first_day(piece, booking, earlier)
  }
}

proof fn a_settled_copy_stays_as_it_is(piece: Piece, booking: Booking, last: Day) {
  require booking.span.last == last and is_settled_by(piece, last)

  claim every day: Day {
    if last < day {
      not is_received_on(piece, booking, last, day)
        and is_released(piece, booking, day) == is_released(piece, booking, last)
    }
  }

  prove every day: Day {
    if last < day {
      is_with_borrower(piece, booking, day) == is_with_borrower(piece, booking, last)
    }
  }
}

// A copy is back on the same day, whatever reservations it's in.
pub proof fn reservations_never_change_a_return(
  piece: Piece,
  other: Piece,
  booking: Booking,
  today: Day,
  day: Int,
) {
  require identical(piece.ownership, other.ownership) and identical(piece.custody, other.custody)
  require identical(piece.bookings, other.bookings)

  claim is_back_by(piece, booking, today, day) == is_back_by(other, booking, today, day)
}
