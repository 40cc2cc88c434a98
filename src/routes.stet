// Puts one copy's shipments in the order in which they happened, however they were listed.
import ./catalog { PartyId }
import ./piece { Shipment }

// `row` is its position in the file.
pub data Leg { shipment: Shipment, row: Size }

// The copy starts at `origin`. Legs that contradict each other are left for `Piece.ship` to refuse.
pub fn in_order(origin: PartyId, legs: [Leg]) -> List<Leg> {
  // None is skipped or taken twice.
  claim is_permutation(result, legs)

  by_date = legs.sorted_by(leg => dates(leg))
  var ordered = List<Leg>()
  while ordered.size < by_date.size {
    invariant is_permutation(ordered + by_date[ordered.size..], legs)
      and ordered.size <= by_date.size

    place = ordered.last()?.shipment.journey.to else origin
    waiting = by_date[ordered.size..]
    tied = waiting.find_where(leg => dates(leg) != dates(waiting[0])) else waiting.size
    ordered.append(chained(place, waiting[..tied]))
  }

  ordered
}

// A shipment that hasn't arrived comes after any others of its day.
fn dates(leg: Leg) -> (Int, Bool, Int) {
  (leg.shipment.departs, leg.shipment.arrives is none, leg.shipment.arrives else 0)
}

// Orders legs with the same dates so that each leaves from where the last one ended, or leaves them
// as they are if that can't be done. This is Hierholzer's algorithm: at a dead end it backs up, and
// fits in the round trips that it passed.
fn chained(origin: PartyId, legs: [Leg]) -> List<Leg> {
  claim is_permutation(result, legs)

  var unused = copy legs, path = List<Leg>(), ending = List<Leg>()
  loop {
    invariant is_permutation(unused + path + ending, legs)

    place = path.last()?.shipment.journey.to else origin
    if unused.find_where(leg => leg.shipment.journey.from == place) is some(at) {
      path.push(unused.remove(at))
    } else {
      ending.insert(0, path.pop() else break)
    }
  }

  if unused.is_empty() and is_chain(ending) { ending } else { copy legs }
}

fn is_chain(legs: [Leg]) -> Bool {
  for at in 1..legs.size {
    if legs[at].shipment.journey.from != legs[at - 1].shipment.journey.to { return false }
  }

  true
}
