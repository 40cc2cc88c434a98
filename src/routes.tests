import random
import ./fixtures { day, gallery, shipment, stock_piece }
import ./days { Span }

// With few places and short waits, a copy often passes through one place twice in a day.
type Small = Int where 0 <= it <= 2
data Move { to: Small, waits: Bool, is_overnight: Bool }
type Moves = List<Move> where it.size <= 10

test "a true history is accepted in any order" (moves: Moves, seed: u64) {
  var legs = List<Leg>(), place = gallery, today = day("2025-01-01")
  for row, move in moves {
    departs = today + if move.waits { 1 } else { 0 }
    today = departs + if move.is_overnight { 1 } else { 0 }
    legs.push(Leg {
      shipment: shipment(place, PartyId(move.to), Span { first: departs, last: today }),
      row,
    })

    place = PartyId(move.to)
  }

  expect in_order(gallery, legs) == legs

  var rng = random.new(seed), piece = stock_piece()
  rng.shuffle(edit legs)
  for leg in in_order(gallery, legs) { expect piece.ship(leg.shipment) succeeds }
  expect piece.custody.on(today) == :held_by(place)
}

test "of two that contradict each other, the one that's listed second comes second" {
  noon = Span { first: day("2025-01-01"), last: day("2025-01-01") }
  legs = [1, 2].map(row => Leg { shipment: shipment(gallery, PartyId(row), noon), row })
  expect in_order(gallery, legs) == legs
}
