// What each page of the browser lists. This module words the rows, and the view draws them.
import ./catalog { ExhibitionId, PartyId }
import ./days { Day }
import ./filter { Filter }
import ./history
import ./piece { Piece }
import ./register { PieceId, Register }
import ./related

pub type Page =
  | search
  | piece(PieceId)
  | party(PartyId)
  | exhibition(ExhibitionId)
  | owners
  | exhibitions

// A short column is never cut off, and the others share the room that's left.
pub data Column { title: Text, is_short: Bool = false }

pub data Row {
  cells: List<Text>,
  link: Page? = none,  // what Enter opens
  day: Day? = none,    // where it is on the timelines
  is_faded: Bool = false,
}

pub data Listing { summary: Text, columns: List<Column>, rows: List<Row> }

pub const caption_columns: List<Column> = [
  Column { title: "Artist" },
  Column { title: "Work" },
  Column { title: "No.", is_short: true },
]

pub fn Page.title(self, register: Register) -> Text {
  match self {
    :search => "Artwork whereabouts"
    :piece(id) => register.label(register.piece(id))
    :party(id) => register.party(id).name
    :exhibition(id) => register.exhibition(id).title
    :owners => "Owners"
    :exhibitions => "Exhibitions"
  }
}

pub fn Page.listing(self, register: Register, filter: Filter, today: Day) -> Listing {
  match self {
    :search => search(register, filter, today)
    :piece(id) => history.listing(register, register.piece(id), today)
    :party(id) => related.party_listing(register, id, today)
    :exhibition(id) => related.exhibition_listing(register, id, today)
    :owners => related.owners_listing(register, today)
    :exhibitions => related.exhibitions_listing(register)
  }
}

fn search(register: Register, filter: Filter, today: Day) -> Listing {
  shows_status = filter.proposal is not none and filter.shows_unavailable
  first_column = if filter.artist is none { 0 } else { 1 }  // A chosen artist is in the heading.
  var columns =
    caption_columns[first_column..] + [Column { title: "Owner" }, Column { title: "Whereabouts" }]
  if shows_status {
    columns.push(Column { title: "Those dates", is_short: true })
  }

  candidates = filter.candidates(register, today)
  var rows = List<Row>()
  for found in candidates {
    if found.obstacle is not none and not shows_status { continue }
    piece = register.piece(found.id)
    var cells = caption_cells(register, piece)[first_column..]
      + [owner_text(register, piece, today), whereabouts_text(register, piece, today)]
    if shows_status { cells.push(found.obstacle?.reason.label else "Free") }
    rows.push(Row { cells, link: :piece(found.id), is_faded: found.obstacle is not none })
  }

  total = candidates.size.with_noun("copy", "copies")
  free = candidates.count(found => found.obstacle is none)
  Listing {
    summary: if filter.proposal is none { total } else { "{free.with_commas()} of {total} free" },
    columns,
    rows,
  }
}

pub fn caption_cells(register: Register, piece: Piece) -> List<Text> {
  work = register.work(piece.work)
  [work.artist, work.title, "{piece.number}/{work.edition_size}"]
}

pub fn owner_text(register: Register, piece: Piece, today: Day) -> Text {
  register.party(piece.ownership.on(today) else return "No record yet").name
}

pub fn whereabouts_text(register: Register, piece: Piece, today: Day) -> Text {
  match piece.custody.on(today) else return "No record yet" {
    :held_by(holder) => register.party(holder).name
    :in_transit(journey) => "In transit to {register.party(journey.to).name}"
  }
}
