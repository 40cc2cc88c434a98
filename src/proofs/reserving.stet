// Lemmas about reservations.
part of reserving

proof fn a_copy_that_can_go_leaves_room(
  register: Register,
  at: Size,
  reservation: Reservation,
  today: Day,
) {
  require at < register.pieces.size

  spec piece = register.pieces[at]
  claim if can_go(register, PieceId(at), reservation, today) {
    leaves_room(register, piece, reservation, today)
  }

  // Otherwise the other reservation would keep the copy on the later of the two departures.
  if can_go(register, PieceId(at), reservation, today) {
    spec mine = reservation.proposal
    spec rest = register.works[Int(piece.work)].rest_days
    prove every other in piece.reservations {
      departure =
        max(mine.opens - mine.travel_days, other.proposal.opens - other.proposal.travel_days)
      if other.number != reservation.number and commitments.keeps(other, rest, today, departure) {
        departure > mine.closes + mine.travel_days + rest
      }
    }
  }
}
