// The sample gallery, for tests.
import ./load
import ./register { PieceId, Register }

pub const files: [(Str, [u8])] = embed "../sample/"

pub fn file_text(name: Str) -> Text {
  (_, contents) = files.first_where(file => file.0 == name) else panic("the sample has no {name}")
  contents.utf8_lossy()
}

pub fn gallery() -> Register { load.from_files(file_text) }

// Loads the sample with lines added to the ends of the files that are named.
pub fn gallery_with(lines: [(Str, Str)]) -> Register {
  load.from_files(name => {
    file_text(name) + lines.filter(line => line.0 == name).map(line => line.1).join("\n")
  })
}

// Loads the sample with some of its names, titles or other texts changed, each from one to another.
pub fn gallery_renaming(changes: [(Str, Str)]) -> Register {
  load.from_files(name => {
    var text = file_text(name)
    for (from, to) in changes { text = text.replace(",{from},", ",\"{to}\",") }
    text
  })
}

pub fn find(register: Register, label: Str) -> PieceId {
  at = register.pieces.find_where(piece => register.label(piece) == label)
  PieceId(at else panic("there's no {label}"))
}
