// Words a copy's ownership history for people outside the gallery. It leaves out custody and
// exhibitions, since either could say who a private owner is.
import text_search
import unicode
import ./catalog { Party, Work }
import ./days { Day, Span }
import ./piece { Piece }
import ./register { Register }

const max_stem_bytes = 120  // File systems limit a name's length.

// Only this module can make one, and the printer takes nothing else.
pub type Printout { pub readonly file_stem: Text, pub readonly text: Text }

// The name of a private party is part of some other text that would be printed, such as the title.
pub data WouldName { name: Text }

// A private owner has no name here.
data Credit { name: Text?, span: Span }

pub fn printout(register: Register, piece: Piece, today: Day) -> Printout {
  claim if succeeds {
    result == lay_out(
      register.work(piece.work),
      piece.number,
      credits(register.parties, piece, today),
      today,
    )
  }

  work = register.work(piece.work)
  owners = credits(register.parties, piece, today)
  phrases = (owners.filter_map(credit => credit.name) + [work.title, work.year, work.medium]).map(
    phrase => spaced_words(phrase)
  )
  for party in register.parties {
    if not party.is_private { continue }
    name = spaced_words(party.name)
    if not name.is_blank() and phrases.any(phrase => phrase.contains(name)) {
      fail WouldName { name: party.name }
    }
  }

  lay_out(work, piece.number, owners, today)
}

// Whatever the private owners are called, the same history is printed.
pub proof fn private_names_leave_no_trace(
  parties: [Party],
  renamed: [Party],
  piece: Piece,
  today: Day,
) {
  require parties.size == renamed.size
  require every at, party in parties {
    if party.is_private { renamed[at].is_private } else { renamed[at] == party }
  }

  claim if credits(parties, piece, today) returns printed
      and credits(renamed, piece, today) returns printed_if_renamed {
    printed == printed_if_renamed
  }
}

// A sale that's dated after today isn't history yet.
fn credits(parties: [Party], piece: Piece, today: Day) -> List<Credit> {
  piece.ownership.periods()
    .filter(period => period.span.first <= today)
    .map(period => Credit { name: public_name(parties[Int(period.value)]), span: period.span })
}

fn public_name(party: Party) -> Text? {
  if party.is_private { none } else { party.name }
}

fn lay_out(work: Work, number: Int, owners: [Credit], today: Day) -> Printout {
  var text = "{work.artist}\n{work.title}"
  if not work.year.is_empty() { text += ", {work.year}" }
  if not work.medium.is_empty() { text += "\n{work.medium}" }
  text += "\nNumber {number} from an edition of {work.edition_size}\n\n"
  text += "Ownership history, as of {days.date_text(today)}\n"
  if owners.is_empty() { text += "  None is recorded yet.\n" }
  for credit in owners {
    until = if credit.span.last is some(last) and last <= today {
      days.date_text(last)
    } else {
      "present"
    }

    owner = credit.name else "Private collection"
    text += "  {days.date_text(credit.span.first)} to {until.pad_end(10)}  {owner}\n"
  }

  stem = words("{work.artist} {work.title}").join("-")
  Printout { file_stem: "{stem.first_bytes(max_stem_bytes)}-{number}", text }
}

// Returns the words of a text, without case, accents or punctuation.
fn words(text: Str) -> List<Text> {
  folded = text_search.fold(text)
  unicode
    .split_where(folded, char => not unicode.is_letter(char) and not unicode.is_digit(char))
    .filter(word => not word.is_empty())
    .map(word => "{word}")
}

// Puts a space on each side of every word, so that Li isn't found in "Light". Chinese and Japanese
// are written without spaces, so each wide character counts as a word.
fn spaced_words(text: Str) -> Text {
  var apart = ""
  for char in text.chars {
    apart += if unicode.char_width(char) == 2 { " {char} " } else { "{char}" }
  }

  " {words(apart).join(" ")} "
}
