// Narrows the register to one artist, and to the copies that are free for a proposal.
import text_search
import time
import ./availability { Proposal }
import ./commitments { Commitment }
import ./days { Day }
import ./register { PieceId, Register }

pub data Filter {
  artist: Text? = none,
  proposal: Proposal? = none,
  shows_unavailable: Bool = false,
}

pub data Match { id: PieceId, obstacle: Commitment? }

// Returns the artist's copies, each with what keeps it from the proposal, if anything does.
pub fn Filter.candidates(self, register: Register, today: Day) -> List<Match> {
  // None of the artist's copies is left out, and each is judged by its own records.
  claim every at, piece in register.pieces {
    if @artist is none or @artist == register.work(piece.work).artist {
      any candidate in result { Int(candidate.id) == at }
    }
  }

  claim if @proposal is some(proposal) {
    every candidate in result {
      candidate.obstacle == register.obstacle(register.piece(candidate.id), proposal, today)
    }
  }

  var found = List<Match>()
  for at, piece in register.pieces {
    if @artist is some(artist) and register.work(piece.work).artist != artist { continue }
    obstacle = if @proposal is some(proposal) {
      register.obstacle(piece, proposal, today)
    } else {
      none
    }

    found.push(Match { id: PieceId(at), obstacle })
  }

  found
}

// Returns the artists whose names contain `query`, whatever its case and accents.
pub fn artists(register: Register, query: Str) -> List<Text> {
  Set.of(register.works.map(work => work.artist))
    .keys()
    .filter(artist => text_search.fold(artist).contains(text_search.fold(query.trim())))
    .sorted_by(artist => text_search.fold(artist))
}

// A proposal as it's being typed.
pub data Form { opens: Text = "", closes: Text = "", travel_days: Text = "7" }

pub table Mistake | message: Str {
  bad_opening     | "Give the opening as 2027-09-15, or as 2027-09."
  bad_closing     | "Give the closing as 2027-11-30, or as 2027-11."
  backward        | "It can't close before it opens."
  bad_travel      | "Give the travel as a whole number of days."
}

pub fn Form.proposal(self) -> Proposal {
  (opens, _) = first_and_last(@opens.trim()) else fail Mistake.bad_opening
  (_, closes) = first_and_last(@closes.trim()) else fail Mistake.bad_closing
  if closes < opens { fail Mistake.backward }
  travel_days = days.parse_day_count(@travel_days.trim()) else fail Mistake.bad_travel
  Proposal { opens, closes, travel_days }
}

// Reads a day or a whole month.
fn first_and_last(text: Str) -> (Day, Day)? {
  if days.parse_day(text) is some(day) { return (day, day) }
  month = try time.YearMonth.parse(text)
  (month.first_day().day_number(), month.last_day().day_number())
}
