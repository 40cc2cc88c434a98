// One numbered copy of a work, with who has owned it and, separately, who has had it. The code
// calls a copy a piece, because `copy` is a keyword.
import ./catalog { ExhibitionId, PartyId, WorkId }
import ./days { Day, DayCount, Span }
import ./timeline { Timeline }

pub type Custody = held_by(PartyId) | in_transit(Journey)
pub data Journey { shipper: PartyId, from: PartyId, to: PartyId }

pub data Sale { day: Day, seller: PartyId, buyer: PartyId }

// `arrives` is none until the day is known.
pub data Shipment { journey: Journey, departs: Day, arrives: Day? }

pub type BookingKind = loan | promise

// A loan or a promise. It's only an agreement, and it takes a shipment to move the copy.
pub data Booking {
  kind: BookingKind,
  party: PartyId,
  exhibition: ExhibitionId?,
  span: Span,
  travel_days: DayCount,  // each way
  is_in_house: Bool,      // the party is the gallery, which has nobody to send the copy back to
} where not span.is_empty()

// Why a sale or a shipment doesn't follow from the history before it.
pub type Gap =
  | before_records(Day)
  | owned_by(PartyId)
  | held_by(PartyId)
  | still_traveling
  | arrives_before_leaving

pub type Piece {
  pub readonly work: WorkId,
  pub readonly number: Int,
  pub readonly ownership: Timeline<PartyId>,
  pub readonly custody: Timeline<Custody>,
  pub readonly bookings: List<Booking> = [],
}

pub fn Piece.new(work: WorkId, number: Int, since: Day, owner: PartyId, holder: PartyId) -> Piece {
  Piece {
    work,
    number,
    ownership: timeline.starting(since, owner),
    custody: timeline.starting(since, Custody.held_by(holder)),
  }
}

// Sales have to be added in order of date.
pub fn Piece.sell(edit self, sale: Sale) {
  // A sale changes nothing but who owns the copy.
  claim identical(self, Piece { ..old self, ownership: @ownership })
  claim if fails { identical(self, old self) }

  // Only the owner can sell. The buyer then owns it, and the past stays as it was.
  spec before = old @ownership
  claim succeeds == (before.latest().value == sale.seller and before.latest().day <= sale.day)
  claim if succeeds {
    every day: Day {
      @ownership.on(day) == if day < sale.day { before.on(day) } else { sale.buyer }
    }
  }

  latest = @ownership.latest()
  if sale.day < latest.day { fail Gap.before_records(latest.day) }
  if sale.seller != latest.value { fail Gap.owned_by(latest.value) }
  @ownership.add(sale.day, sale.buyer)
}

// Shipments have to be added in order of date.
pub fn Piece.ship(edit self, shipment: Shipment) {
  // A shipment changes nothing but where the copy is.
  claim identical(self, Piece { ..old self, custody: @custody })
  claim if fails { identical(self, old self) }

  // It can only leave the place where it is, and it ends up where it was sent.
  claim if succeeds {
    (old @custody).on(shipment.departs) == :held_by(shipment.journey.from)
  }

  claim if succeeds and shipment.arrives is some(day) {
    @custody.on(day) == :held_by(shipment.journey.to)
  }

  since = @custody.first_day()
  if shipment.departs < since { fail Gap.before_records(since) }
  latest = @custody.latest()
  :held_by(holder) = latest.value else fail Gap.still_traveling
  if shipment.departs < latest.day { fail Gap.still_traveling }
  if shipment.journey.from != holder { fail Gap.held_by(holder) }
  if shipment.arrives is some(day) and day < shipment.departs { fail Gap.arrives_before_leaving }

  @custody.add(shipment.departs, :in_transit(shipment.journey))
  if shipment.arrives is some(day) { @custody.add(day, :held_by(shipment.journey.to)) }
}

// Bookings may overlap, as a promise does with the loan that fulfills it.
pub fn Piece.book(edit self, booking: Booking) { @bookings.push(booking) }

// Returns whoever has the copy in their hands.
pub fn Custody.keeper(self) -> PartyId {
  match self {
    :held_by(holder) => holder
    :in_transit(journey) => journey.shipper
  }
}
