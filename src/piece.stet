// One numbered copy of a work, with who has owned it and, separately, who has had it. The code
// calls a copy a piece, because `copy` is a keyword.
import ./availability { Proposal }
import ./catalog { ExhibitionId, PartyId, WorkId }
import ./days { Day, DayCount, Span }
import ./timeline { Change, Timeline }

pub type Custody = held_by(PartyId) | in_transit(Journey)
pub data Journey { shipper: PartyId, from: PartyId, to: PartyId }

pub data Sale { day: Day, seller: PartyId, buyer: PartyId }

// `arrives` is none until the day is known.
pub data Shipment { journey: Journey, departs: Day, arrives: Day? }

pub type BookingKind = loan | promise

// A loan or a promise. It's only an agreement, and it takes a shipment to move the copy.
pub data Booking {
  kind: BookingKind,
  party: PartyId,
  exhibition: ExhibitionId?,
  span: Span,
  travel_days: DayCount,     // each way
  borrowers: List<PartyId>,  // whichever of these gets the copy has to give it up afterward
} where not span.is_empty()

// Copies that are kept for a curator while she decides. Each of them carries these terms.
pub data Reservation { number: Int, name: Text, proposal: Proposal, deadline: Day }

pub fn Reservation.has_lapsed(self, today: Day) -> Bool { today > @deadline }

// Why a sale or a shipment doesn't follow from the history before it.
pub type Gap =
  | before_records(Day)
  | owned_by(PartyId)
  | held_by(PartyId)
  | still_traveling
  | arrives_before_leaving

pub type Piece {
  pub readonly work: WorkId,
  pub readonly number: Int,
  pub readonly ownership: Timeline<PartyId>,
  pub readonly custody: Timeline<Custody>,
  pub readonly bookings: List<Booking> = [],
  pub readonly reservations: List<Reservation> = [],  // including those that have lapsed
}
  claim @ownership.first_day() == @custody.first_day()  // That's when its records begin.
  claim @custody.changes[0].value is :held_by(_)

pub fn Piece.new(work: WorkId, number: Int, since: Day, owner: PartyId, holder: PartyId) -> Piece {
  claim result.work == work and result.number == number and result.bookings.is_empty()
  claim result.reservations.is_empty()
  claim result.ownership.changes == [Change { day: since, value: owner }]
  claim result.custody.changes == [Change { day: since, value: Custody.held_by(holder) }]

  Piece {
    work,
    number,
    ownership: timeline.starting(since, owner),
    custody: timeline.starting(since, Custody.held_by(holder)),
  }
}

// Sales have to be added in order of date.
pub fn Piece.sell(edit self, sale: Sale) {
  // A sale changes nothing but who owns the copy.
  claim identical(self, Piece { ..old self, ownership: @ownership })
  claim if fails { identical(self, old self) }

  // Only the owner can sell. The buyer then owns it, and the past stays as it was.
  spec before = old @ownership
  claim succeeds == (before.latest().value == sale.seller and before.latest().day <= sale.day)
  claim if succeeds {
    every day: Day {
      @ownership.on(day) == if day < sale.day { before.on(day) } else { sale.buyer }
    }
  }

  // Even an owner of less than a day stays in the history.
  claim if succeeds {
    @ownership.changes == before.changes + [Change { day: sale.day, value: sale.buyer }]
  }

  latest = @ownership.latest()
  if sale.day < latest.day { fail Gap.before_records(latest.day) }
  if sale.seller != latest.value { fail Gap.owned_by(latest.value) }
  @ownership.add(sale.day, sale.buyer)
}

// Shipments have to be added in order of date.
pub fn Piece.ship(edit self, shipment: Shipment) {
  // A shipment changes nothing but where the copy is.
  claim identical(self, Piece { ..old self, custody: @custody })
  claim if fails { identical(self, old self) }

  // It's accepted exactly when it leaves the place where the copy is, and doesn't go back in time.
  spec before = old @custody
  claim succeeds
    == (before.latest().value == :held_by(shipment.journey.from)
      and before.latest().day <= shipment.departs <= (shipment.arrives else shipment.departs))

  claim if succeeds {
    before.on(shipment.departs) == :held_by(shipment.journey.from)
  }

  // The past stays as it was. The shipper then has the copy until it's where it was sent.
  claim if succeeds {
    every day: Day {
      if day < shipment.departs {
        @custody.on(day) == before.on(day)
      } else if shipment.arrives is some(arrival) and day >= arrival {
        @custody.on(day) == :held_by(shipment.journey.to)
      } else {
        @custody.on(day) == :in_transit(shipment.journey)
      }
    }
  }

  // `on` can't see a stay or a journey of less than a day, but the history has to keep those too.
  claim if succeeds {
    before.changes.is_prefix_of(@custody.changes)
      and @custody.changes.size
        == before.changes.size + if shipment.arrives is none { 1 } else { 2 }
      and @custody.changes[before.changes.size]
        == Change { day: shipment.departs, value: Custody.in_transit(shipment.journey) }
  }

  since = @custody.first_day()
  if shipment.departs < since { fail Gap.before_records(since) }
  latest = @custody.latest()
  :held_by(holder) = latest.value else fail Gap.still_traveling
  if shipment.departs < latest.day { fail Gap.still_traveling }
  if shipment.journey.from != holder { fail Gap.held_by(holder) }
  if shipment.arrives is some(day) and day < shipment.departs { fail Gap.arrives_before_leaving }

  @custody.add(shipment.departs, :in_transit(shipment.journey))
  if shipment.arrives is some(day) { @custody.add(day, :held_by(shipment.journey.to)) }
}

// Bookings may overlap, as a promise does with the loan that fulfills it.
pub fn Piece.book(edit self, booking: Booking) {
  // No booking is lost, and none moves or sells the copy.
  claim identical(self, Piece { ..old self, bookings: @bookings })
  claim @bookings == old @bookings + [booking]

  @bookings.push(booking)
}

pub fn Piece.reserve(edit self, take reservation: Reservation) {
  claim identical(self, Piece { ..old self, reservations: @reservations })
  claim @reservations == old @reservations + [old reservation]

  @reservations.push(reservation)
}

pub fn Piece.is_in(self, number: Int) -> Bool {
  @reservations.any(reservation => reservation.number == number)
}

pub fn Piece.release(edit self, number: Int) {
  claim identical(self, Piece { ..old self, reservations: @reservations })
  claim @reservations == (old @reservations).filter(other => other.number != number)

  @reservations.retain(other => other.number != number)
}

pub fn Piece.change_deadline(edit self, number: Int, deadline: Day) {
  claim identical(self, Piece { ..old self, reservations: @reservations })
  claim @reservations == (old @reservations).map(held => {
    if held.number == number { Reservation { ..held, deadline } } else { held }
  })

  for edit reservation in @reservations {
    if reservation.number == number { reservation.deadline = deadline }
  }
}

// Returns whoever has the copy in their hands.
pub fn Custody.keeper(self) -> PartyId {
  match self {
    :held_by(holder) => holder
    :in_transit(journey) => journey.shipper
  }
}
