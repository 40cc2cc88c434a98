// Works out the days on which a copy is spoken for, and why.
import ./catalog { PartyId }
import ./days { Day, DayCount, Span }
import ./piece { Booking, Piece, Reservation }
import ./returns

// Where several apply, the first of these explains the most.
pub table Reason | label: Str {
  loan           | "On loan"
  promise        | "Promised"
  unreturned     | "Not returned"
  shipment       | "In transit"
  overstay       | "Not yet back"
  unsent         | "Not yet sent"
  travel         | "Traveling"
  rest           | "Resting"
  reserved       | "Reserved"
}

// Who or what a copy is committed to.
pub type Claimant = party(PartyId) | reservation(name: Text)

pub data Commitment { span: Span, reason: Reason, claimant: Claimant }

// A booking ties a copy up from when it has to leave until it's back and, if it was shown, rested.
pub spec fn ties_up(piece: Piece, booking: Booking, rest_days: Int, today: Day, day: Int) -> Bool {
  rest = if booking.kind is :promise and booking.exhibition is none { 0 } else { rest_days }
  is_over = returns.is_back_by(piece, booking, today, day - rest - 1)
  booking.span.first - booking.travel_days <= day and not is_over
}

// The days of departure and arrival both count.
pub spec fn is_with_shipper(piece: Piece, day: Int) -> Bool {
  any period in piece.custody.periods() {
    period.value is :in_transit(_) and period.span.first <= day <= (period.span.last else day)
  }
}

// Through its deadline, a reservation keeps a copy from leaving until the end of its rest.
pub spec fn keeps(reservation: Reservation, rest_days: Int, today: Day, day: Int) -> Bool {
  dates = reservation.proposal
  today <= reservation.deadline
    and dates.opens - dates.travel_days <= day <= dates.closes + dates.travel_days + rest_days
}

pub spec fn is_committed(piece: Piece, rest_days: Int, today: Day, day: Int) -> Bool {
  is_with_shipper(piece, day)
    or any booking in piece.bookings { ties_up(piece, booking, rest_days, today, day) }
    or any reservation in piece.reservations { keeps(reservation, rest_days, today, day) }
}

pub spec fn covers(commitments: [Commitment], day: Day) -> Bool {
  any commitment in commitments { commitment.span.has(day) }
}

spec fn is_overstay(commitments: [Commitment], day: Day) -> Bool {
  any commitment in commitments { commitment.reason is :overstay and commitment.span.has(day) }
}

spec fn lasts(span: Span, count: Int) -> Bool {
  span.last is some(last) and last - span.first + 1 == count
}

// A span may be empty, as the travel is for a loan that needs none.
pub fn of_piece(piece: Piece, rest_days: DayCount, today: Day) -> List<Commitment> {
  claim every day: Day {
    covers(result, day) == is_committed(piece, rest_days, today, day)
  }

  of_shipments(piece)
    + piece.bookings.flat_map(booking => of_booking(piece, booking, rest_days, today))
    + piece.reservations.filter_map(reservation => of_reservation(reservation, rest_days, today))
}

pub fn of_reservation(reservation: Reservation, rest_days: DayCount, today: Day) -> Commitment? {
  claim every day: Day {
    (result is some(commitment) and commitment.span.has(day))
      == keeps(reservation, rest_days, today, day)
  }

  if reservation.has_lapsed(today) { return none }
  Commitment {
    span: reservation.proposal.whole_period(rest_days),
    reason: :reserved,
    claimant: :reservation(reservation.name),
  }
}

fn of_shipments(piece: Piece) -> List<Commitment> {
  claim every day: Day { covers(result, day) == is_with_shipper(piece, day) }

  piece.custody.periods()
    .filter(period => period.value is :in_transit(_))
    .map(period => Commitment {
      span: period.span,
      reason: :shipment,
      claimant: :party(period.value.keeper()),
    })
}

pub fn of_booking(
  piece: Piece,
  booking: Booking,
  rest_days: DayCount,
  today: Day,
) -> List<Commitment> {
  // They cover the days that it ties the copy up, but may leave a day in transit to its shipment.
  claim every day: Day {
    if covers(result, day) {
      ties_up(piece, booking, rest_days, today, day)
    } else {
      not ties_up(piece, booking, rest_days, today, day) or is_with_shipper(piece, day)
    }
  }

  // Each journey and each rest is shown as just as long as the records say.
  claim every stage in result {
    if stage.reason is :travel { lasts(stage.span, booking.travel_days) }
  }

  claim every stage in result {
    if stage.reason is :rest { lasts(stage.span, rest_days) }
  }

  // A copy is "Not returned" only if its records end with one of the borrowers.
  spec latest = piece.custody.latest()
  claim every stage in result {
    if stage.reason is :unreturned {
      latest.value is :held_by(holder) and booking.borrowers.has(holder)
    }
  }

  // Once a shipment with no arrival date has left, nobody is "Not yet back".
  claim every stage in result {
    if stage.reason is :overstay and latest.value is :in_transit(_) {
      stage.span.last is some(end) and end < latest.day
    }
  }

  // If it left before the copy was back, those are just the days that a borrower kept it too long.
  claim if latest.value is :in_transit(_) and returns.return_day(piece, booking, today) is none {
    every day: Day {
      is_overstay(result, day)
        == (booking.span.last is some(last)
          and last < day
          and returns.is_with_borrower(piece, booking, day))
    }
  }

  outward = Span { first: booking.span.first - booking.travel_days, last: booking.span.first - 1 }
  var stages: List<Commitment> = [
    stage_of(booking, :travel, outward),
    stage_of(booking, if booking.kind is :loan { :loan } else { :promise }, booking.span),
  ]
  last = booking.span.last else return stages
  match outcome(piece, booking, today) {
    :back_on(back) => add_return_and_rest(edit stages, booking, last, back, rest_days)
    :kept_by_borrower =>
      stages.push(stage_of(booking, :unreturned, Span { first: last + 1, last: none }))
    :on_the_road => stages.append(stays_after(piece, booking, last))
  }

  stages
}

// What becomes of a copy after a booking's last day.
type Outcome =
  | back_on(Day)
  | kept_by_borrower  // with no shipment out on record
  | on_the_road       // on a shipment with no arrival date

fn outcome(piece: Piece, booking: Booking, today: Day) -> Outcome {
  if returns.return_day(piece, booking, today) is some(back) { return :back_on(back) }
  match piece.custody.latest().value {
    :held_by(_) => :kept_by_borrower
    :in_transit(_) => :on_the_road
  }
}

// If the copy is back late, the booking's travel days come last, after the days that it overstayed.
fn add_return_and_rest(
  edit stages: List<Commitment>,
  booking: Booking,
  last: Day,
  back: Day,
  rest_days: DayCount,
) {
  homeward = Span { first: back - booking.travel_days + 1, last: back }
  overstay = Span { first: last + 1, last: homeward.first - 1 }
  if not overstay.is_empty() { stages.push(stage_of(booking, :overstay, overstay)) }
  stages.push(stage_of(booking, :travel, homeward))
  if sees_light(booking) {
    stages.push(stage_of(booking, :rest, Span { first: back + 1, last: back + rest_days }))
  }
}

// Returns the stays between a booking's `last` day and a shipment with no arrival date. A stay with
// anyone but a borrower is one before the copy was sent to them, late.
fn stays_after(piece: Piece, booking: Booking, last: Day) -> List<Commitment> {
  proved require piece.custody.latest().value is :in_transit(_)

  claim every stay in result {
    stay.reason is :overstay | :unsent
      and last < stay.span.first
      and stay.span.last is some(end)
      and end < piece.custody.latest().day
  }

  claim every day: Day {
    if last < day { covers(result, day) or is_with_shipper(piece, day) }
  }

  claim every day: Day {
    is_overstay(result, day) == (last < day and returns.is_with_borrower(piece, booking, day))
  }

  changes = piece.custody.changes
  var stays = List<Commitment>()
  for at in 0..changes.size - 1 {
    // The days before this change have been dealt with.
    invariant every day: Day {
      if last < day and at > 0 and day < changes[at].day {
        covers(stays, day) or is_with_shipper(piece, day)
      }
    }

    invariant every day: Day {
      is_overstay(stays, day)
        == (last < day
          and at > 0
          and day < changes[at].day
          and returns.is_with_borrower(piece, booking, day))
    }

    :held_by(holder) = changes[at].value else continue

    // The first holder is taken to have had it before its records too.
    first = if at == 0 { last + 1 } else { max(last + 1, changes[at].day) }
    span = Span { first, last: changes[at + 1].day - 1 }
    if span.is_empty() { continue }
    reason: Reason = if booking.borrowers.has(holder) { :overstay } else { :unsent }
    stays.push(stage_of(booking, reason, span))
  }

  stays
}

fn stage_of(booking: Booking, reason: Reason, span: Span) -> Commitment {
  Commitment { span, reason, claimant: :party(booking.party) }
}

// A promise that names no exhibition only holds the copy, as for a buyer.
fn sees_light(booking: Booking) -> Bool { booking.kind is :loan or booking.exhibition is not none }
