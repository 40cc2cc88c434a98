// What each page of the browser lists. This module words the rows, and the view draws them.
import ./days { Day }
import ./piece { Piece }
import ./register { PieceId, Register }

// A short column is never cut off, and the others share the room that's left.
pub data Column { title: Text, is_short: Bool = false }
pub data Row { cells: List<Text> }
pub data Listing { columns: List<Column>, rows: List<Row> }

const caption_columns: List<Column> = [
  Column { title: "Artist" },
  Column { title: "Work" },
  Column { title: "No.", is_short: true },
]

pub fn search(register: Register, today: Day) -> Listing {
  rows = register.pieces.map(piece => Row {
    cells: caption_cells(register, piece)
      + [owner_text(register, piece, today), whereabouts_text(register, piece, today)],
  })

  Listing {
    columns: caption_columns + [Column { title: "Owner" }, Column { title: "Whereabouts" }],
    rows,
  }
}

fn caption_cells(register: Register, piece: Piece) -> List<Text> {
  work = register.work(piece.work)
  [work.artist, work.title, "{piece.number}/{work.edition_size}"]
}

pub fn owner_text(register: Register, piece: Piece, today: Day) -> Text {
  register.party(piece.ownership.on(today) else return "No record yet").name
}

pub fn whereabouts_text(register: Register, piece: Piece, today: Day) -> Text {
  match piece.custody.on(today) else return "No record yet" {
    :held_by(holder) => register.party(holder).name
    :in_transit(journey) => "In transit to {register.party(journey.to).name}"
  }
}
