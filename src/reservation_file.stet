// The ninth file of the records, which has a row for each copy that has ever been reserved.
import file_changes { Snapshot }
import io
import unicode
import ./days { Day }
import ./piece { Piece, Reservation }
import ./register { Register }
import ./reserving { Release }
import ./sheet { Row }

pub const name = "reservations.csv"
pub const columns = "reservation name opens closes travel_days deadline work number released"

// What the file held when this run last read or wrote it, or none if there was no file.
pub data Saved { contents: Text? = none }

pub fn read(path: Path) -> Saved {
  // It has what was read from the file, or else the folder has nothing of that name, even a link.
  claim if succeeds {
    match result.contents {
      some(contents) => any io.read_text(from, _) returned text {
        from == path and text == contents
      }
      none => any io.exists(at) returned is_there { at == path and not is_there }
    }
  }

  // Reading can't tell no file from a link to a drive that's away.
  if not io.exists(path) { return Saved {} }
  Saved { contents: io.read_text(path) }
}

// No file means no reservations.
pub fn Saved.text(self) -> Text { @contents else columns.replace(" ", ",") + "\n" }

// Returns the file's text with a row added for each copy of a reservation that's new in `register`.
pub fn Saved.with_reservation(self, register: Register, reservation: Reservation) -> Text {
  rows = register.pieces.filter(piece => piece.is_in(reservation.number)).map(piece => {
    Map<Text, Text>.of_pairs([
      ("reservation", "{reservation.number}"),
      ("name", reservation.name),
      ("opens", days.date_text(reservation.proposal.opens)),
      ("closes", days.date_text(reservation.proposal.closes)),
      ("travel_days", "{reservation.proposal.travel_days}"),
      ("deadline", days.date_text(reservation.deadline)),
      ("work", register.work(piece.work).id),
      ("number", "{piece.number}"),
    ])
  })

  sheet.with_rows(@text(), rows)
}

// Returns the file's text with today's date in the rows that are being released.
pub fn Saved.with_release(self, register: Register, release: Release, today: Day) -> Text {
  sheet.with_cells(@text(), columns.words().list(), "released", days.date_text(today), row => {
    is_held_by(row, release.reservation.number)
      and (release.only is not some(id) or is_about(row, register, register.piece(id)))
  })
}

// Returns the file's text with a new deadline in the reservation's rows, apart from released ones.
pub fn Saved.with_deadline(self, number: Int, deadline: Day) -> Text {
  sheet.with_cells(@text(), columns.words().list(), "deadline", days.date_text(deadline), row => {
    is_held_by(row, number)
  })
}

fn is_held_by(row: Row, reservation_number: Int) -> Bool {
  row.cell("released").is_empty() and row.cell("reservation").to_int() == reservation_number
}

fn is_about(row: Row, register: Register, piece: Piece) -> Bool {
  row.cell("number").to_int() == piece.number
    and unicode.name_key(row.cell("work")) == unicode.name_key(register.work(piece.work).id)
}

pub type Unsaved = changed | failed(io.Error) | unconfirmed

pub fn Unsaved.message(self) -> Text {
  match self {
    :changed => "{name} has changed since this run last read or wrote it. Quit and start again to see the change."
    :failed(failure) => failure.unquoted()
    :unconfirmed => "The disk failed as {name} was replaced, so the change may be in it after all. Quit and start again to see."
  }
}

// Replaces the file whole, unless someone else has changed, made or removed it.
pub fn save(path: Path, was: Saved, text: Str) -> Saved {
  claim never uses files except [files.read, Snapshot.replace_if_unchanged]

  // It only replaces what this run last saw, or else the very text that it's saving.
  claim before Snapshot.replace_if_unchanged(seen, _, data) {
    data == text.bytes and (seen.bytes == was.snapshot().bytes or seen.bytes == text.bytes)
  }

  claim if succeeds {
    Snapshot.replace_if_unchanged returned _ and result.contents == text
  }

  // A snapshot would take a new link to a drive that's away for no file, and start one there.
  if was.contents is none {
    _ = read(path) catch e { fail Unsaved.failed(e) }
  }

  now = Saved { contents: copy text }
  was.snapshot().replace_if_unchanged(path, text) catch e {
    if e.reason is :changed { fail Unsaved.changed }

    // The disk may have failed after the new file took its place, and then it only needs a sync.
    // Putting the old one back instead could undo another run's change.
    is_in_place = (read(path) == now) catch _ { fail Unsaved.failed(e) }
    if not is_in_place { fail Unsaved.failed(e) }
    now.snapshot().replace_if_unchanged(path, text) catch _ { fail Unsaved.unconfirmed }
  }

  now
}

fn Saved.snapshot(self) -> Snapshot {
  Snapshot { bytes: @contents.map(contents => copy contents.bytes) }
}
