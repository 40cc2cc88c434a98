// The rules of reservations, across all of their copies.
import ./availability { Proposal }
import ./days { Day }
import ./filter { Match }
import ./piece { Reservation }
import ./register { PieceId, Register }
import ./sheet

pub table State | label: Str {
  lapsed        | "Lapsed"
  clash         | "Clash"
  open          | "Open"
}

// A reservation's copies in the register's order, each with whatever else now keeps it from going.
pub data Standing { reservation: Reservation, copies: List<Match> }

pub fn standing(register: Register, reservation: Reservation, today: Day) -> Standing {
  var copies = List<Match>()
  for at, piece in register.pieces {
    if piece.is_in(reservation.number) {
      copies.push(judge(register, PieceId(at), reservation, today))
    }
  }

  Standing { reservation, copies }
}

// Returns every reservation's, newest first.
pub fn standings(register: Register, today: Day) -> List<Standing> {
  var found = Map<Int, Standing>()
  for at, piece in register.pieces {
    for reservation in piece.reservations {
      edit entry = found.get_or_insert(reservation.number, Standing { reservation, copies: [] })
      entry.copies.push(judge(register, PieceId(at), reservation, today))
    }
  }

  found.values().sorted_by(entry => -entry.reservation.number)
}

fn judge(register: Register, id: PieceId, reservation: Reservation, today: Day) -> Match {
  var piece = copy register.piece(id)
  piece.release(reservation.number)
  Match { id, obstacle: register.obstacle(piece, reservation.proposal, today) }
}

pub fn Standing.state(self, today: Day) -> State {
  if @reservation.has_lapsed(today) { return :lapsed }
  if @copies.any(found => found.obstacle is not none) { :clash } else { :open }
}

pub table Refusal | message: Str {
  too_late        | "The copies would have had to leave before today."
  not_free        | "One of the copies isn't free for those dates."
}

pub fn refusal(register: Register, ids: [PieceId], proposal: Proposal, today: Day) -> Refusal? {
  if proposal.trip().first < today { return :too_late }
  if ids.any(id => register.obstacle(register.piece(id), proposal, today) is not none) {
    :not_free
  } else {
    none
  }
}

// What the registrar asks for.
pub data Request { ids: List<PieceId>, proposal: Proposal, name: Text, deadline: Day }

pub fn reserve(edit register: Register, request: Request, today: Day) -> Reservation {
  if refusal(register, request.ids, request.proposal, today) is some(reason) { fail reason }

  reservation = Reservation {
    number: register.last_reservation + 1,
    name: request.name,
    proposal: request.proposal,
    deadline: request.deadline,
  }

  chosen = Set.of(request.ids)
  for at in 0..register.pieces.size {
    if chosen.has(PieceId(at)) { register.pieces[at].reserve(reservation) }
  }

  register.last_reservation = reservation.number
  reservation
}

// One copy of a reservation, or all of them.
pub data Release { reservation: Reservation, only: PieceId? }

pub fn release(edit register: Register, what: Release) {
  for at in 0..register.pieces.size {
    if what.only is none or what.only == PieceId(at) {
      register.pieces[at].release(what.reservation.number)
    }
  }
}

// A request as it's being typed.
pub data Form { ids: List<PieceId>, proposal: Proposal, name: Text = "", deadline: Text }

const usual_days_to_decide = 30

pub fn Form.new(take ids: List<PieceId>, proposal: Proposal, today: Day) -> Form {
  deadline = min(today + usual_days_to_decide, proposal.trip().first)
  Form { ids, proposal, deadline: days.date_text(deadline) }
}

pub table Mistake | message: Str {
  blank_name      | "Give the reservation a name."
  bad_deadline    | "Give the deadline as 2027-02-06, or as 2027-02."
  early_deadline  | "The deadline can't be before today."
  late_deadline   | "The deadline can't be after the day of leaving."
}

pub fn Form.request(self, today: Day) -> Request {
  name = sheet.as_cell(@name)
  if name.is_empty() { fail Mistake.blank_name }
  (_, deadline) = filter.first_and_last(@deadline.trim()) else fail Mistake.bad_deadline
  if deadline < today { fail Mistake.early_deadline }
  if deadline > @proposal.trip().first { fail Mistake.late_deadline }
  Request { ids: @ids, proposal: @proposal, name, deadline }
}
