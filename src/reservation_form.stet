// What the reserving box and the deadline box start as, and how what's typed in them is read.
import ./availability { Proposal }
import ./days { Day }
import ./piece { Reservation }
import ./register { PieceId }
import ./reserving { Request }
import ./sheet

// A request as it's being typed.
pub data Form { ids: List<PieceId>, proposal: Proposal, name: Text = "", deadline: Text }

pub fn Form.new(take ids: List<PieceId>, proposal: Proposal, today: Day) -> Form {
  Form { ids, proposal, deadline: days.date_text(usual_deadline(proposal, today)) }
}

const usual_days_to_decide = 30

fn usual_deadline(proposal: Proposal, today: Day) -> Day {
  min(today + usual_days_to_decide, proposal.trip().first)
}

pub data LeavingDayPassed { leaves: Day }

pub fn LeavingDayPassed.message(self) -> Text {
  "This reservation's leaving day has passed. It was {days.date_text(@leaves)}."
}

// Returns what the deadline box starts as. It fails if no day could be accepted there.
pub fn suggested_deadline(reservation: Reservation, today: Day) -> Day {
  leaves = reservation.proposal.trip().first
  if leaves < today { fail LeavingDayPassed { leaves } }
  if reservation.has_lapsed(today) {
    usual_deadline(reservation.proposal, today)
  } else {
    reservation.deadline
  }
}

pub table Mistake | message: Str {
  blank_name      | "Give the reservation a name."
  bad_deadline    | "Give the deadline as 2027-02-06, or as 2027-02."
  early_deadline  | "The deadline can't be before today."
  late_deadline   | "The deadline can't be after the day of leaving."
}

pub fn Form.request(self, today: Day) -> Request {
  claim if succeeds {
    result.ids == @ids
      and result.proposal == @proposal
      and not result.name.is_empty()
      and today <= result.deadline <= @proposal.opens - @proposal.travel_days
  }

  name = sheet.as_cell(@name)
  if name.is_empty() { fail Mistake.blank_name }
  deadline = parse_deadline(@deadline, @proposal, today)
  Request { ids: @ids, proposal: @proposal, name, deadline }
}

pub fn parse_deadline(typed: Str, proposal: Proposal, today: Day) -> Day {
  // It takes any day from today to the day of leaving, and no other.
  spec named = days.parse_day_or_month(typed.trim())
  claim succeeds
    == (named is some((_, last)) and today <= last <= proposal.opens - proposal.travel_days)
  claim if succeeds { named is some((_, last)) and result == last }

  (_, deadline) = days.parse_day_or_month(typed.trim()) else fail Mistake.bad_deadline
  if deadline < today { fail Mistake.early_deadline }
  if deadline > proposal.trip().first { fail Mistake.late_deadline }
  deadline
}
