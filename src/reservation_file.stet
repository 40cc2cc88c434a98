// The ninth file of the records, which has a row for each copy that has ever been reserved.
import file_changes { Snapshot }
import io
import ./days
import ./piece { Reservation }
import ./register { Register }
import ./sheet

pub const name = "reservations.csv"
pub const columns = "reservation name opens closes travel_days deadline work number released"

// What the file held when this run last read or wrote it, or none if there was no file.
pub data Saved { contents: Text? = none }

pub fn read(path: Path) -> Saved {
  contents = io.read_text(path) catch io.Error { reason: :missing, .. } { return Saved {} }
  Saved { contents }
}

// No file means no reservations.
pub fn Saved.text(self) -> Text { @contents else columns.replace(" ", ",") + "\n" }

// Returns the file's text with a row added for each copy of a reservation that's new in `register`.
pub fn Saved.with_reservation(self, register: Register, reservation: Reservation) -> Text {
  rows = register.pieces.filter(piece => piece.is_in(reservation.number)).map(piece => {
    Map<Text, Text>.of_pairs([
      ("reservation", "{reservation.number}"),
      ("name", reservation.name),
      ("opens", days.date_text(reservation.proposal.opens)),
      ("closes", days.date_text(reservation.proposal.closes)),
      ("travel_days", "{reservation.proposal.travel_days}"),
      ("deadline", days.date_text(reservation.deadline)),
      ("work", register.work(piece.work).id),
      ("number", "{piece.number}"),
    ])
  })

  sheet.with_rows(@text(), rows)
}

// Replaces the file whole. It fails with `changed` if anyone else has changed, made or removed it.
pub fn save(path: Path, was: Saved, take text: Text) -> Saved {
  claim never uses files except [Snapshot.replace_if_unchanged]

  Snapshot { bytes: was.contents.map(contents => copy contents.bytes) }.replace_if_unchanged(
    path, text,
  )
  Saved { contents: text }
}
