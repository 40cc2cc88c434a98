// Narrows the register to one artist, and to the copies that are free for a proposal.
import text_search
import ./availability { Proposal }
import ./days { Day }
import ./register { PieceId, Register, Verdict }

pub data Filter {
  artist: Text? = none,
  proposal: Proposal? = none,
  shows_unavailable: Bool = false,
}

// The copy is in the register, and is by the artist if one is chosen.
pub spec fn Filter.covers(self, register: Register, id: PieceId) -> Bool {
  piece = register.pieces.get(Int(id)) else return false
  artist = @artist else return true
  register.works.get(Int(piece.work)) is some(work) and work.artist == artist
}

// If dates are chosen, the copy is uncommitted through its travel, its showing and its work's rest.
pub spec fn Filter.finds_free(self, register: Register, id: PieceId, today: Day) -> Bool {
  proposal = @proposal else return true
  piece = register.pieces.get(Int(id)) else return false
  work = register.works.get(Int(piece.work)) else return false
  availability.is_free(piece, work.rest_days, proposal, today)
}

// Returns the artist's copies, each with what keeps it from the proposal, if anything does.
pub fn Filter.candidates(self, register: Register, today: Day) -> List<Verdict> {
  // They're all of the artist's copies and no others, each once, in the register's order.
  claim every at in 0..register.pieces.size {
    if @covers(register, PieceId(at)) {
      any candidate in result { Int(candidate.id) == at }
    }
  }

  claim every candidate in result { @covers(register, candidate.id) }
  claim every j in 0..result.size {
    every i in 0..j { Int(result[i].id) < Int(result[j].id) }
  }

  // Each is judged by its own records, and nothing keeps it back until there are dates.
  claim every candidate in result {
    if @proposal is some(proposal) {
      candidate.obstacle == register.obstacle(register.piece(candidate.id), proposal, today)
    } else {
      candidate.obstacle is none
    }
  }

  claim every candidate in result {
    (candidate.obstacle is none) == @finds_free(register, candidate.id, today)
  }

  var found = List<Verdict>()
  for at, piece in register.pieces {
    if @artist is some(artist) and register.work(piece.work).artist != artist { continue }
    obstacle = if @proposal is some(proposal) {
      register.obstacle(piece, proposal, today)
    } else {
      none
    }

    found.push(Verdict { id: PieceId(at), obstacle })
  }

  found
}

// Returns the artists whose names contain `query`, whatever its case and accents.
pub fn artists(register: Register, query: Str) -> List<Text> {
  Set.of(register.works.map(work => work.artist))
    .keys()
    .filter(artist => text_search.fold(artist).contains(text_search.fold(query.trim())))
    .sorted_by(artist => text_search.fold(artist))
}
