// What each page of the browser lists. This module words the rows, and the view draws them.
import ./catalog { ExhibitionId, PartyId }
import ./days { Day }
import ./filter { Filter }
import ./piece { Piece, Reservation }
import ./piece_page
import ./register { PieceId, Register, Verdict }
import ./related
import ./reservation_pages

pub type Page =
  | search
  | piece(PieceId)
  | party(PartyId)
  | exhibition(ExhibitionId)
  | owners
  | exhibitions
  | reservation(Reservation)
  | reservations

// A short column is never cut off, and the others share the room that's left.
pub data Column { title: Text, is_short: Bool = false }

pub data Row {
  cells: List<Text>,
  link: Page? = none,  // what Enter opens
  day: Day? = none,    // where it is on the timelines
  is_faded: Bool = false,
}

pub data Listing { summary: Text, columns: List<Column>, rows: List<Row> }

pub const caption_columns: List<Column> = [
  Column { title: "Artist" },
  Column { title: "Work" },
  Column { title: "No.", is_short: true },
]

pub fn Page.title(self, register: Register) -> Text {
  match self {
    :search => "Artwork whereabouts"
    :piece(id) => register.label(register.piece(id))
    :party(id) => register.party(id).name
    :exhibition(id) => register.exhibition(id).title
    :owners => "Owners"
    :exhibitions => "Exhibitions"
    :reservation(reservation) => "Reservation {reservation.number}"
    :reservations => "Reservations"
  }
}

// A reservation's page takes the terms that are now on record, and goes when its last copy does.
pub fn Page.refreshed(self, register: Register) -> Page? {
  claim if self is :reservation(was) {
    match result {
      some(:reservation(now)) => now.number == was.number
        and any piece in register.pieces { piece.reservations.has(now) }
      some(_) => false
      none => every piece in register.pieces { not piece.is_in(was.number) }
    }
  } else {
    result == self
  }

  :reservation(shown) = self else return self
  for piece in register.pieces {
    for reservation in piece.reservations {
      if reservation.number == shown.number { return :reservation(reservation) }
    }
  }

  none
}

pub fn Page.listing(self, register: Register, filter: Filter, today: Day) -> Listing {
  claim if self is :search { lists_offers(result.rows, register, filter, today) }

  match self {
    :search => search(register, filter, today)
    :piece(id) => piece_page.listing(register, register.piece(id), today)
    :party(id) => related.party_listing(register, id, today)
    :exhibition(id) => related.exhibition_listing(register, id, today)
    :owners => related.owners_listing(register, today)
    :exhibitions => related.exhibitions_listing(register)
    :reservation(reservation) => reservation_pages.listing(register, reservation, today)
    :reservations => reservation_pages.all_listing(register, today)
  }
}

// The rows are the artist's free copies, each once. If the others are shown too, they're faded.
pub spec fn lists_offers(rows: [Row], register: Register, filter: Filter, today: Day) -> Bool {
  is_each_wanted = every row in rows {
    row.link is some(:piece(id))
      and filter.covers(register, id)
      and row.is_faded != filter.finds_free(register, id, today)
      and (filter.shows_unavailable or not row.is_faded)
  }

  is_none_missing = every at in 0..register.pieces.size {
    id = PieceId(at)
    if filter.covers(register, id)
        and (filter.shows_unavailable or filter.finds_free(register, id, today)) {
      any row in rows { row.link == :piece(id) }
    }
  }

  is_none_repeated = every j in 0..rows.size {
    every i in 0..j { rows[i].link != rows[j].link }
  }

  is_each_wanted and is_none_missing and is_none_repeated
}

fn search(register: Register, filter: Filter, today: Day) -> Listing {
  claim lists_offers(result.rows, register, filter, today)

  shows_status = filter.proposal is not none and filter.shows_unavailable
  first_column = if filter.artist is none { 0 } else { 1 }  // A chosen artist is in the heading.
  var columns =
    caption_columns[first_column..] + [Column { title: "Owner" }, Column { title: "Whereabouts" }]
  if shows_status {
    columns.push(Column { title: "Those dates", is_short: true })
  }

  candidates = filter.candidates(register, today)
  rows = candidates
    .filter(found => found.obstacle is none or shows_status)
    .map(found => search_row(register, found, first_column, shows_status, today))

  total = candidates.size.with_noun("copy", "copies")
  free = candidates.count(found => found.obstacle is none)
  Listing {
    summary: if filter.proposal is none { total } else { "{free.with_commas()} of {total} free" },
    columns,
    rows,
  }
}

fn search_row(
  register: Register,
  found: Verdict,
  first_column: Size,
  shows_status: Bool,
  today: Day,
) -> Row {
  claim result.link == :piece(found.id) and result.is_faded == (found.obstacle is not none)

  // A row is captioned as the copy that it opens, and says "Free" only of a free one.
  claim caption_cells(register, register.piece(found.id))[first_column..].is_prefix_of(result.cells)
  claim if shows_status { (result.cells.last() == "Free") == (found.obstacle is none) }

  piece = register.piece(found.id)
  var cells = caption_cells(register, piece)[first_column..]
    + [owner_text(register, piece, today), whereabouts_text(register, piece, today)]
  if shows_status { cells.push(found.obstacle?.label() else "Free") }
  Row { cells, link: :piece(found.id), is_faded: found.obstacle is not none }
}

pub fn caption_cells(register: Register, piece: Piece) -> List<Text> {
  work = register.work(piece.work)
  [work.artist, work.title, "{piece.number}/{work.edition_size}"]
}

pub fn owner_text(register: Register, piece: Piece, today: Day) -> Text {
  register.party(piece.ownership.on(today) else return "No record yet").name
}

pub fn whereabouts_text(register: Register, piece: Piece, today: Day) -> Text {
  match piece.custody.on(today) else return "No record yet" {
    :held_by(holder) => register.party(holder).name
    :in_transit(journey) => "In transit to {register.party(journey.to).name}"
  }
}
