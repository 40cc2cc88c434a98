// Words a copy's ownership history. It leaves out custody and exhibitions, since either could say
// who a private owner is.
part of printouts

const max_stem_bytes = 120  // File systems limit a name's length.

// A private owner has no name here.
data Credit { name: Text?, span: Span }

pub fn ownership_history(register: Register, piece: Piece, today: Day) -> Printout {
  claim if succeeds {
    result == lay_out(
      register.work(piece.work),
      piece.number,
      credits(register.parties, piece, today),
      today,
      result.clues,
    )
  }

  // It's refused only to protect a private party whose name was found in it, and then always.
  claim fails == register.parties.any(party => {
    party.is_private
      and privacy.is_named(
        party,
        history_phrases(register.work(piece.work), credits(register.parties, piece, today)),
      )
  })

  // It calls for a warning exactly when it has part of the name of one of its own private owners.
  claim if succeeds {
    searched = history_phrases(register.work(piece.work), credits(register.parties, piece, today))
    result.clues.is_empty() == every change in piece.ownership.changes {
      if change.day <= today and register.party(change.value).is_private {
        names.telling_parts(register.party(change.value).name, searched).is_empty()
      }
    }
  }

  work = register.work(piece.work)
  credited = credits(register.parties, piece, today)
  owners = piece.ownership.changes.filter(change => change.day <= today).map(change => change.value)
  clues = privacy.check(register, :history, owners, history_phrases(work, credited))
  lay_out(work, piece.number, credited, today, clues)
}

fn credits(parties: [Party], piece: Piece, today: Day) -> List<Credit> {
  spec changes = piece.ownership.changes

  // Every owner up to today is listed, in order. A sale that's dated after today isn't history yet.
  claim result.size <= changes.size
  claim every at, change in changes { (at < result.size) == (change.day <= today) }

  // Each has it from the day they got it until the next one did, and the last until the present.
  claim every at, credit in result {
    credit.span.first == changes[at].day
      and credit.span.last == if at + 1 < result.size { changes[at + 1].day } else { none }
  }

  // An owner is named unless they asked for privacy.
  claim every at, credit in result {
    owner = parties[Int(changes[at].value)]
    if owner.is_private { credit.name is none } else { credit.name == owner.name }
  }

  periods = piece.ownership.periods()
  count = periods.find_where(period => period.span.first > today) else periods.size
  List.filled_by(count, at => Credit {
    name: public_name(parties[Int(periods[at].value)]),
    span: Span {
      ..periods[at].span,
      last: if at + 1 < count { periods[at].span.last } else { none },
    },
  })
}

fn lay_out(
  work: Work,
  number: Int,
  owners: [Credit],
  today: Day,
  take clues: List<Clue>,
) -> Printout {
  // Below the heading, there's a line for each owner in turn, and nothing else.
  claim if not owners.is_empty() {
    result.text == heading(work, number, today) + owners.map(credit => line(credit)).join("")
  }

  lines = if owners.is_empty() {
    "  None is recorded yet.\n"
  } else {
    owners.map(credit => line(credit)).join("")
  }

  stem = names.words("{work.artist} {work.title}").join("-")
  Printout {
    kind: :history,
    file_stem: "{stem.first_bytes(max_stem_bytes)}-{number}",
    text: heading(work, number, today) + lines,
    clues,
  }
}

fn heading(work: Work, number: Int, today: Day) -> Text {
  "{caption(work, number)}\nOwnership history, as of {days.date_text(today)}\n"
}

fn line(credit: Credit) -> Text {
  until = if credit.span.last is some(last) { days.date_text(last) } else { "present" }
  owner = credit.name else private_credit
  "  {days.date_text(credit.span.first)} to {until.pad_end(10)}  {owner}\n"
}

// Returns the parts of a history that a private name could be inside.
fn history_phrases(work: Work, owners: [Credit]) -> List<Phrase> {
  texts = owners.filter_map(credit => credit.name) + [work.title, work.year, work.medium]
  texts.map(text => Phrase(text))
}
