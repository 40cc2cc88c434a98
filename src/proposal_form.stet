// Reads what's typed in the dates box.
import ./availability { Proposal }
import ./days

// A proposal as it's being typed.
pub data Form { opens: Text = "", closes: Text = "", travel_days: Text = "7" }

pub table Mistake | message: Str {
  bad_opening     | "Give the opening as 2027-09-15, or as 2027-09."
  bad_closing     | "Give the closing as 2027-11-30, or as 2027-11."
  backward        | "It can't close before it opens."
  bad_travel      | "Give the travel as a whole number of days."
}

pub fn Form.proposal(self) -> Proposal {
  (opens, _) = days.parse_day_or_month(@opens.trim()) else fail Mistake.bad_opening
  (_, closes) = days.parse_day_or_month(@closes.trim()) else fail Mistake.bad_closing
  if closes < opens { fail Mistake.backward }
  travel_days = days.parse_day_count(@travel_days.trim()) else fail Mistake.bad_travel
  Proposal { opens, closes, travel_days }
}
