// The rules of reservations, across all of their copies.
import ./days { Day }
import ./filter { Match }
import ./piece { Reservation }
import ./register { PieceId, Register }

pub table State | label: Str {
  lapsed        | "Lapsed"
  clash         | "Clash"
  open          | "Open"
}

// A reservation's copies in the register's order, each with whatever else now keeps it from going.
pub data Standing { reservation: Reservation, copies: List<Match> }

pub fn standing(register: Register, reservation: Reservation, today: Day) -> Standing {
  var copies = List<Match>()
  for at, piece in register.pieces {
    if piece.is_in(reservation.number) {
      copies.push(judge(register, PieceId(at), reservation, today))
    }
  }

  Standing { reservation, copies }
}

// Returns every reservation's, newest first.
pub fn standings(register: Register, today: Day) -> List<Standing> {
  var found = Map<Int, Standing>()
  for at, piece in register.pieces {
    for reservation in piece.reservations {
      edit entry = found.get_or_insert(reservation.number, Standing { reservation, copies: [] })
      entry.copies.push(judge(register, PieceId(at), reservation, today))
    }
  }

  found.values().sorted_by(entry => -entry.reservation.number)
}

fn judge(register: Register, id: PieceId, reservation: Reservation, today: Day) -> Match {
  piece = register.piece(id).without(reservation.number)
  Match { id, obstacle: register.obstacle(piece, reservation.proposal, today) }
}

pub fn Standing.state(self, today: Day) -> State {
  if @reservation.has_lapsed(today) { return :lapsed }
  if @copies.any(found => found.obstacle is not none) { :clash } else { :open }
}
