// The sample gallery, for tests.
import ./fixtures { day }
import ./load
import ./printouts { Printout }
import ./register { PieceId, Register }
import ./reservation_file { Saved }

pub const files: [(Str, [u8])] = embed "../sample/"

pub fn file_text(name: Str) -> Text {
  if name == reservation_file.name { return Saved {}.text() }
  (_, contents) = files.first_where(file => file.0 == name) else panic("the sample has no {name}")
  contents.utf8_lossy()
}

pub fn gallery() -> Register { load.from_files(file_text) }

// Loads the sample with lines added to the ends of the files that are named.
pub fn gallery_with(lines: [(Str, Str)]) -> Register {
  load.from_files(name => {
    file_text(name) + lines.filter(line => line.0 == name).map(line => line.1).join("\n")
  })
}

pub fn find(register: Register, label: Str) -> PieceId {
  at = register.pieces.find_where(piece => register.label(piece) == label)
  PieceId(at else panic("there's no {label}"))
}

pub fn history_of(register: Register, label: Str, today: Str = "2027-01-07") -> Printout {
  printouts.ownership_history(register, register.piece(find(register, label)), day(today))
}

// The rows of a reservation for the fall, whose copies are written as "tide,1".
pub fn reservation_rows(number: Int, name: Str, copies: [Str]) -> Text {
  copies.map(key => "{number},{name},2027-09-01,2027-11-30,7,2027-02-06,{key},\n").join("")
}

pub fn coastlines_rows() -> Text {
  reservation_rows(1, "Coastlines", ["tide,1", "tide,2", "salt,3"])
}
