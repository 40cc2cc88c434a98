// The rules of reservations, across all of their copies.
part proofs/reserving

import ./availability { Proposal }
import ./commitments
import ./days { Day }
import ./piece { Piece, Reservation }
import ./register { PieceId, Register, Verdict }

pub table State | label: Str {
  lapsed        | "Lapsed"
  clash         | "Clash"
  open          | "Open"
}

// A reservation's copies in the register's order, each with whatever else now keeps it from going.
pub data Standing { reservation: Reservation, copies: List<Verdict> }

pub spec fn holds(piece: Piece, number: Int) -> Bool {
  any reservation in piece.reservations { reservation.number == number }
}

// The copy would be free for the reservation's dates, leaving that reservation aside.
pub spec fn can_go(register: Register, id: PieceId, reservation: Reservation, today: Day) -> Bool {
  piece = register.pieces.get(Int(id)) else return false
  work = register.works.get(Int(piece.work)) else return false
  dates = reservation.proposal
  leaves = dates.opens - dates.travel_days
  piece.ownership.first_day() <= leaves and every day: Day {
    if leaves <= day <= dates.closes + dates.travel_days + work.rest_days {
      not commitments.is_with_shipper(piece, day)
        and (every booking in piece.bookings {
          not commitments.ties_up(piece, booking, work.rest_days, today, day)
        })
        and every other in piece.reservations {
          other.number == reservation.number
            or not commitments.keeps(other, work.rest_days, today, day)
        }
    }
  }
}

pub fn standing(register: Register, reservation: Reservation, today: Day) -> Standing {
  // They're all of its copies and no others, each once, in the register's order.
  claim result.reservation == reservation
  claim every at, piece in register.pieces {
    if holds(piece, reservation.number) {
      any found in result.copies { Int(found.id) == at }
    }
  }

  claim every found in result.copies {
    register.pieces.get(Int(found.id)) is some(piece) and holds(piece, reservation.number)
  }

  claim every j in 0..result.copies.size {
    every i in 0..j { Int(result.copies[i].id) < Int(result.copies[j].id) }
  }

  claim every found in result.copies {
    (found.obstacle is none) == can_go(register, found.id, reservation, today)
  }

  var copies = List<Verdict>()
  for at, piece in register.pieces {
    if piece.is_in(reservation.number) {
      copies.push(judge(register, PieceId(at), reservation, today))
    }
  }

  Standing { reservation, copies }
}

// Returns every reservation's, newest first.
pub fn standings(register: Register, today: Day) -> List<Standing> {
  var found = Map<Int, Standing>()
  for at, piece in register.pieces {
    for reservation in piece.reservations {
      edit entry = found.get_or_insert(reservation.number, Standing { reservation, copies: [] })
      entry.copies.push(judge(register, PieceId(at), reservation, today))
    }
  }

  found.values().sorted_by(entry => -entry.reservation.number)
}

fn judge(register: Register, id: PieceId, reservation: Reservation, today: Day) -> Verdict {
  claim result.id == id and (result.obstacle is none) == can_go(register, id, reservation, today)

  var piece = copy register.piece(id)
  piece.release(reservation.number)
  spec whole = register.piece(id)
  spec rest = register.work(piece.work).rest_days
  prove every booking in whole.bookings {
    every day: Day {
      commitments.ties_up(piece, booking, rest, today, day)
        == commitments.ties_up(whole, booking, rest, today, day)
    }
  }

  prove every day: Day {
    commitments.is_with_shipper(piece, day) == commitments.is_with_shipper(whole, day)
  }

  Verdict { id, obstacle: register.obstacle(piece, reservation.proposal, today) }
}

pub fn Standing.state(self, today: Day) -> State {
  claim (result is :lapsed) == (today > @reservation.deadline)
  claim (result is :open)
    == (today <= @reservation.deadline and every found in @copies { found.obstacle is none })

  if @reservation.has_lapsed(today) { return :lapsed }
  if @copies.any(found => found.obstacle is not none) { :clash } else { :open }
}

pub table Refusal | message: Str {
  no_number       | "No reservation number is left, since the highest possible has been used."
  too_late        | "The copies would have had to leave before today."
  not_free        | "One of the copies isn't free for those dates."
}

// Each copy is free and needn't have left before today, and there's a number left to give.
spec fn may_reserve(register: Register, ids: [PieceId], proposal: Proposal, today: Day) -> Bool {
  has_number = register.last_reservation + 1 <= Int.max_value()
  has_number and today <= proposal.opens - proposal.travel_days and every id in ids {
    register.pieces.get(Int(id)) is some(piece)
      and register.works.get(Int(piece.work)) is some(work)
      and availability.is_free(piece, work.rest_days, proposal, today)
  }
}

pub fn refusal(register: Register, ids: [PieceId], proposal: Proposal, today: Day) -> Refusal? {
  claim (result is none) == may_reserve(register, ids, proposal, today)

  if register.last_reservation == Int.max_value() { return :no_number }
  if proposal.trip().first < today { return :too_late }
  if ids.any(id => register.obstacle(register.piece(id), proposal, today) is not none) {
    :not_free
  } else {
    none
  }
}

// What the registrar asks for.
pub data Request { ids: List<PieceId>, proposal: Proposal, name: Text, deadline: Day }

pub fn reserve(edit register: Register, request: Request, today: Day) -> Reservation {
  spec before = old register
  claim succeeds == may_reserve(before, request.ids, request.proposal, today)
  claim if fails { identical(register, before) }

  // It has the terms that were asked for, and the next number.
  claim if succeeds {
    result.name == request.name
      and result.proposal == request.proposal
      and result.deadline == request.deadline
      and result.number == before.last_reservation + 1
      and register.last_reservation == result.number
  }

  // Just those copies get it, and every reservation that was there stays as it was.
  claim register.pieces.size == before.pieces.size
  claim if succeeds {
    every at, piece in before.pieces {
      register.pieces[at].reservations
        == if request.ids.has(PieceId(at)) {
          piece.reservations + [result]
        } else {
          piece.reservations
        }
    }
  }

  if refusal(register, request.ids, request.proposal, today) is some(reason) { fail reason }

  reservation = Reservation {
    number: register.last_reservation + 1,
    name: request.name,
    proposal: request.proposal,
    deadline: request.deadline,
  }

  chosen = Set.of(request.ids)
  for at in 0..register.pieces.size {
    if chosen.has(PieceId(at)) { register.pieces[at].reserve(reservation) }
  }

  register.last_reservation = reservation.number
  reservation
}

// One copy of a reservation, or all of them.
pub data Release { reservation: Reservation, only: PieceId? }

pub fn release(edit register: Register, what: Release) {
  // Only what was asked for goes, and its number stays used.
  spec before = old register
  claim register.last_reservation == before.last_reservation
    and register.pieces.size == before.pieces.size
  claim every at, piece in before.pieces {
    register.pieces[at].reservations
      == if what.only is none or what.only == PieceId(at) {
        piece.reservations.filter(other => other.number != what.reservation.number)
      } else {
        piece.reservations
      }
  }

  for at in 0..register.pieces.size {
    if what.only is none or what.only == PieceId(at) {
      register.pieces[at].release(what.reservation.number)
    }
  }
}

pub data NoLongerFree {}

pub fn NoLongerFree.message(self) -> Text {
  "This reservation has lapsed, and not all of its copies are still free. Its page shows which aren't, and it can have a new deadline once those are released."
}

spec fn has_new_deadline(was: Piece, now: Piece, number: Int, deadline: Day) -> Bool {
  is_same_copy = now.work == was.work
    and now.number == was.number
    and now.ownership == was.ownership
    and now.custody == was.custody
    and now.bookings == was.bookings
  is_same_copy
    and now.reservations == was.reservations.map(held => {
      if held.number == number { Reservation { ..held, deadline } } else { held }
    })
}

// A lapsed reservation takes its copies again, so they have to be free, as they do for a new one.
pub fn change_deadline(
  edit register: Register,
  reservation: Reservation,
  deadline: Day,
  today: Day,
) {
  spec before = old register
  claim succeeds
    == (today <= reservation.deadline or every at, piece in before.pieces {
      if holds(piece, reservation.number) { can_go(before, PieceId(at), reservation, today) }
    })

  claim if fails { identical(register, before) }

  // Each of its copies has the new deadline, and nothing else changes.
  claim identical(register, Register { ..before, pieces: register.pieces })
  claim register.pieces.size == before.pieces.size
  claim if succeeds {
    every at, piece in before.pieces {
      has_new_deadline(piece, register.pieces[at], reservation.number, deadline)
    }
  }

  // A lapsed reservation never takes a copy back from another curator.
  claim if succeeds and today > reservation.deadline {
    every piece in before.pieces {
      if holds(piece, reservation.number) { leaves_room(before, piece, reservation, today) }
    }
  }

  prove every at in 0..register.pieces.size {
    if can_go(register, PieceId(at), reservation, today) {
      leaves_room(register, register.pieces[at], reservation, today)
    }
  } by {
    a_copy_that_can_go_leaves_room(register, at, reservation, today)
  }

  if reservation.has_lapsed(today)
      and standing(register, reservation, today).copies.any(found => found.obstacle is not none) {
    fail NoLongerFree {}
  }

  for at in 0..register.pieces.size {
    register.pieces[at].change_deadline(reservation.number, deadline)
  }
}

// There's time for both journeys and a whole rest between this showing and any other curator's.
spec fn leaves_room(
  register: Register,
  piece: Piece,
  reservation: Reservation,
  today: Day,
) -> Bool {
  work = register.works.get(Int(piece.work)) else return false
  every other in piece.reservations {
    if other.number != reservation.number and today <= other.deadline {
      (mine, theirs) = (reservation.proposal, other.proposal)
      gap = mine.travel_days + theirs.travel_days + work.rest_days
      theirs.opens - mine.closes > gap or mine.opens - theirs.closes > gap
    }
  }
}
