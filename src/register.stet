// All that the gallery knows. Only its reservations change once it's loaded.
import ./availability { Obstacle, Proposal }
import ./catalog { Exhibition, ExhibitionId, Party, PartyId, Work, WorkId }
import ./days { Day }
import ./piece { Piece }

pub type PieceId = distinct Int

pub data Register {
  parties: List<Party> = [],
  works: List<Work> = [],
  exhibitions: List<Exhibition> = [],
  pieces: List<Piece> = [],   // by artist, title and number
  last_reservation: Int = 0,  // the highest number ever given, even if it's been released
}

pub fn Register.party(self, id: PartyId) -> read Party { @parties[Int(id)] }
pub fn Register.work(self, id: WorkId) -> read Work { @works[Int(id)] }
pub fn Register.exhibition(self, id: ExhibitionId) -> read Exhibition { @exhibitions[Int(id)] }
pub fn Register.piece(self, id: PieceId) -> read Piece { @pieces[Int(id)] }

pub fn Register.borrowers(self, party: PartyId, exhibition: ExhibitionId?) -> List<PartyId> {
  // They're a booking's party and its venue, but not the gallery, which has nobody to return it to.
  claim every id in result {
    not @party(id).is_gallery
      and (id == party or (exhibition is some(show) and id == @exhibition(show).venue))
  }

  claim @party(party).is_gallery or result.has(party)
  claim if exhibition is some(show) {
    venue = @exhibition(show).venue
    @party(venue).is_gallery or result.has(venue)
  }

  var found: List<PartyId> = [party]
  if exhibition is some(show) { found.push_unique(@exhibition(show).venue) }
  found.filter(id => not @party(id).is_gallery)
}

// A copy, and what keeps it from some dates, if anything does.
pub data Verdict { id: PieceId, obstacle: Obstacle? }

pub fn Register.obstacle(self, piece: Piece, proposal: Proposal, today: Day) -> Obstacle? {
  availability.obstacle(piece, @work(piece.work).rest_days, proposal, today)
}

// Such as "Low Tide 2/5".
pub fn Register.label(self, piece: Piece) -> Text {
  work = @work(piece.work)
  "{work.title} {piece.number}/{work.edition_size}"
}
