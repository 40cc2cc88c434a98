// Works out the days on which a copy is spoken for, and why.
import ./catalog { PartyId }
import ./days { Day, DayCount, Span }
import ./piece { Booking, Piece }

// Where several apply, the first of these explains the most.
pub table Reason | label: Str {
  loan           | "On loan"
  promise        | "Promised"
  unreturned     | "Not returned"
  shipment       | "In transit"
  travel         | "Traveling"
  rest           | "Resting"
}

pub data Commitment { span: Span, reason: Reason, party: PartyId }

// A booking ties a copy up from when it has to leave until it's back and, if it was shown, rested.
pub spec fn ties_up(piece: Piece, booking: Booking, rest_days: Int, today: Day, day: Int) -> Bool {
  rest = if booking.kind is :promise and booking.exhibition is none { 0 } else { rest_days }
  is_over = return_day(piece, booking, today) is some(back) and day > back + rest
  booking.span.first - booking.travel_days <= day and not is_over
}

// The days of departure and arrival both count.
pub spec fn is_with_shipper(piece: Piece, day: Int) -> Bool {
  any period in piece.custody.periods() {
    period.value is :in_transit(_) and period.span.first <= day <= (period.span.last else day)
  }
}

pub spec fn is_committed(piece: Piece, rest_days: Int, today: Day, day: Int) -> Bool {
  is_with_shipper(piece, day)
    or any booking in piece.bookings { ties_up(piece, booking, rest_days, today, day) }
}

pub spec fn covers(commitments: [Commitment], day: Day) -> Bool {
  any commitment in commitments { commitment.span.has(day) }
}

// A span may be empty, as the travel is for a loan that needs none.
pub fn of_piece(piece: Piece, rest_days: DayCount, today: Day) -> List<Commitment> {
  claim every day: Day {
    covers(result, day) == is_committed(piece, rest_days, today, day)
  }

  of_shipments(piece)
    + piece.bookings.flat_map(booking => of_booking(piece, booking, rest_days, today))
}

fn of_shipments(piece: Piece) -> List<Commitment> {
  claim every day: Day { covers(result, day) == is_with_shipper(piece, day) }

  piece.custody.periods()
    .filter(period => period.value is :in_transit(_))
    .map(period => Commitment {
      span: period.span,
      reason: :shipment,
      party: period.value.keeper(),
    })
}

pub fn of_booking(
  piece: Piece,
  booking: Booking,
  rest_days: DayCount,
  today: Day,
) -> List<Commitment> {
  claim every day: Day {
    covers(result, day) == ties_up(piece, booking, rest_days, today, day)
  }

  party = booking.party
  outward = Span { first: booking.span.first - booking.travel_days, last: booking.span.first - 1 }
  var stages: List<Commitment> = [
    Commitment { span: outward, reason: :travel, party },
    Commitment {
      span: booking.span,
      reason: if booking.kind is :loan { :loan } else { :promise },
      party,
    },
  ]
  last = booking.span.last else return stages
  back = return_day(piece, booking, today) else {
    stages.push(Commitment {
      span: Span { first: last + 1, last: none },
      reason: :unreturned,
      party,
    })

    return stages
  }

  stages.push(Commitment { span: Span { first: last + 1, last: back }, reason: :travel, party })
  if sees_light(booking) {
    stages.push(Commitment {
      span: Span { first: back + 1, last: back + rest_days },
      reason: :rest,
      party,
    })
  }

  stages
}

// A promise that names no exhibition only holds the copy, as for a buyer.
fn sees_light(booking: Booking) -> Bool { booking.kind is :loan or booking.exhibition is not none }

// Returns the day on which the copy is back from a booking, or none if nobody can say yet.
pub fn return_day(piece: Piece, booking: Booking, today: Day) -> Day? {
  // What really happened can make it later than agreed, but never earlier.
  claim if result is some(back) {
    booking.span.last is some(last) and back >= last + booking.travel_days
  }

  // It's back as agreed if it isn't due yet, and no later sale or shipment is on record.
  claim if booking.span.last is some(last) and today <= last and is_settled_by(piece, last) {
    result == last + booking.travel_days
  }

  // Nobody counts on a copy that a borrower has kept, without buying it or extending the loan.
  claim if is_overdue(piece, booking, today) { result is none }

  last = try booking.span.last
  max(last + booking.travel_days, try delayed_until(piece, booking, last, today))
}

spec fn is_settled_by(piece: Piece, day: Day) -> Bool {
  piece.custody.latest().value is :held_by(_)
    and piece.custody.latest().day <= day
    and piece.ownership.latest().day <= day
}

spec fn is_overdue(piece: Piece, booking: Booking, today: Day) -> Bool {
  last = booking.span.last else return false
  latest = piece.custody.latest()
  latest.value == :held_by(booking.party)
    and latest.day <= last < today
    and not booking.is_in_house
    and every change in piece.ownership.changes { change.value != booking.party }
    and every other in piece.bookings { other.party != booking.party or not other.span.has(today) }
}

// Follows the copy from a booking's `last` day until the borrower is done with it. Returns `last`
// if the records show no delay, and none if they show no end to it.
fn delayed_until(piece: Piece, booking: Booking, last: Day, today: Day) -> Day? {
  stay = piece.custody.period_on(last) else return last
  :held_by(holder) = stay.value else return stay.span.last
  if holder != booking.party or booking.is_in_house { return last }

  // A borrower who buys the copy may keep it.
  overstay = Span { first: last, last: stay.span.last }
  for owned in piece.ownership.periods() {
    if owned.value == holder and owned.span.overlaps(overstay) {
      return max(last, owned.span.first)
    }
  }

  // Whatever follows a stay is a journey.
  for journey in piece.custody.periods() {
    if journey.span.first > last { return journey.span.last }
  }

  if today <= last { return last }
  renewal = try piece.bookings.first_where(other => other.party == holder and other.span.has(today))
  (try renewal.span.last) + renewal.travel_days
}
