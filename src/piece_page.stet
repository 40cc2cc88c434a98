// A copy's page, which tells its story in two ways: as a dated list, and as lanes for the chart.
import ./availability { Proposal }
import ./chart { Bar, Lane, Stroke }
import ./commitments { Reason }
import ./days { Day, Span }
import ./pages { Column, Listing, Page, Row }
import ./piece { Piece }
import ./register { Register }

const columns: List<Column> = [
  Column { title: "From", is_short: true },
  Column { title: "To", is_short: true },
  Column { title: "What", is_short: true },
  Column { title: "Who" },
]

pub fn listing(register: Register, piece: Piece, today: Day) -> Listing {
  rows = ownership_rows(register, piece)
    + custody_rows(register, piece)
    + booking_rows(register, piece, today)
    + reservation_rows(register, piece, today)
  Listing {
    summary: "",
    columns,
    rows: rows.sorted_by(row => row.day else panic("an entry has a day")),
  }
}

fn entry(span: Span, what: Str, who: Str, link: Page) -> Row {
  until = if span.last is some(last) { days.date_text(last) } else { "onward" }
  Row { cells: [days.date_text(span.first), until, what, who], link, day: span.first }
}

fn ownership_rows(register: Register, piece: Piece) -> List<Row> {
  piece.ownership.periods().map(period => {
    owner = register.party(period.value)
    who = if owner.is_private { "{owner.name} (private)" } else { owner.name }
    entry(period.span, "Owned", who, :party(period.value))
  })
}

fn custody_rows(register: Register, piece: Piece) -> List<Row> {
  piece.custody.periods().map(period => {
    keeper = period.value.keeper()
    name = register.party(keeper).name
    :in_transit(journey) = period.value else return entry(period.span, "Held", name, :party(keeper))
    who = "{name}, to {register.party(journey.to).name}"
    entry(period.span, "In transit", who, :party(keeper))
  })
}

fn booking_rows(register: Register, piece: Piece, today: Day) -> List<Row> {
  rest_days = register.work(piece.work).rest_days
  var rows = List<Row>()
  for booking in piece.bookings {
    var who = copy register.party(booking.party).name, link = Page.party(booking.party)
    if booking.exhibition is some(id) {
      who += ", for {register.exhibition(id).title}"
      link = :exhibition(id)
    }

    for stage in commitments.of_booking(piece, booking, rest_days, today) {
      // The shipments tell of past travel better than the days that were allowed for it.
      is_past_travel = stage.reason is :travel and stage.span.last is some(last) and last < today
      if stage.span.is_empty() or is_past_travel { continue }
      rows.push(entry(stage.span, stage.reason.label, who, link))
    }
  }

  rows
}

fn reservation_rows(register: Register, piece: Piece, today: Day) -> List<Row> {
  rest_days = register.work(piece.work).rest_days
  piece.reservations.filter_map(reservation => {
    kept = try commitments.of_reservation(reservation, rest_days, today)
    entry(kept.span, kept.reason.label, reservation.name, :reservation(reservation))
  })
}

pub fn lanes(register: Register, piece: Piece, proposal: Proposal?, today: Day) -> List<Lane> {
  rest_days = register.work(piece.work).rest_days
  owners = piece.ownership.periods().map(period => {
    Bar { span: period.span, stroke: :owned, label: register.party(period.value).name }
  })

  keepers = piece.custody.periods().map(period => match period.value {
    :held_by(holder) => Bar { span: period.span, stroke: :held, label: register.party(holder).name }
    :in_transit(_) => Bar { span: period.span, stroke: :travel }
  })

  committed = commitments.of_piece(piece, rest_days, today)
    .map(commitment => Bar { span: commitment.span, stroke: stroke_for(commitment.reason) })

  var found: List<Lane> = [
    Lane { title: "Owner", bars: owners },
    Lane { title: "Custody", bars: keepers },
    Lane { title: "Committed", bars: committed },
  ]

  // Reservations also get a lane of their own, which has room for their names.
  reserved = piece.reservations.filter_map(reservation => {
    kept = try commitments.of_reservation(reservation, rest_days, today)
    Bar { span: kept.span, stroke: :reserved, label: reservation.name }
  })

  if not reserved.is_empty() { found.push(Lane { title: "Reserved", bars: reserved }) }
  if proposal is some(dates) {
    // The shorter spans are drawn over the longer.
    bars: List<Bar> = [
      Bar { span: dates.whole_period(rest_days), stroke: :rest },
      Bar { span: dates.trip(), stroke: :travel },
      Bar { span: dates.showing(), stroke: :shown },
    ]
    found.push(Lane { title: "Proposed", bars })
  }

  found
}

table stroke_for(reason: Reason) -> Stroke {
  :loan                    => :shown
  :promise or :unsent      => :promised
  :unreturned or :overstay => :unreturned
  :shipment or :travel     => :travel
  :rest                    => :rest
  :reserved                => :reserved
}
