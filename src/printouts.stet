// Words what's printed for people outside the gallery. This file has what histories and lists
// share.
part ownership_history, curator_list, proofs/printouts

import ./catalog { Party, Work }
import ./days { Day, Span }
import ./names { Phrase }
import ./piece { Piece, Reservation }
import ./privacy { Clue }
import ./register { PieceId, Register }
import ./reserving

const private_credit = "Private collection"

pub type Kind = history | list

// Only this module can make one, and the printer takes nothing else.
pub type Printout {
  pub readonly kind: Kind,
  pub readonly file_stem: Text,
  pub readonly text: Text,
  pub readonly clues: List<Clue>,  // Any of these calls for a warning. They're never printed.
}

fn public_name(party: Party) -> Text? {
  if party.is_private { none } else { party.name }
}

fn caption(work: Work, number: Int) -> Text {
  var text = "{work.artist}\n{work.title}"
  if not work.year.is_empty() { text += ", {work.year}" }
  if not work.medium.is_empty() { text += "\n{work.medium}" }
  text + "\nNumber {number} from an edition of {work.edition_size}\n"
}
