// Words a reservation for its curator. It says nothing of whereabouts or other commitments.
part of printouts

pub type NotOpen = lapsed(deadline: Day) | clash

pub fn NotOpen.message(self) -> Text {
  match self {
    :lapsed(deadline) => "This reservation has lapsed. Its deadline was {days.date_text(deadline)}."
    :clash => "This reservation is in Clash. Its page shows which copies are no longer free, and its list can be printed once those are released."
  }
}

// A copy on the list. A private lender has no name here.
data Item { work: Work, number: Int, lender: Text? }

pub fn curator_list(register: Register, reservation: Reservation, today: Day) -> Printout {
  // Only a reservation that's Open is printed.
  claim if succeeds {
    today <= reservation.deadline and every at, piece in register.pieces {
      if reserving.holds(piece, reservation.number) {
        reserving.can_go(register, PieceId(at), reservation, today)
      }
    }
  }

  // Its text and its warning are those of `list_of`, whose own claims say what they are.
  claim if succeeds {
    any list_of(_, listed, _, day) returned made {
      result == made and listed == reservation and day == today
    }
  }

  standing = reserving.standing(register, reservation, today)
  match standing.state(today) {
    :lapsed => fail NotOpen.lapsed(reservation.deadline)
    :clash => fail NotOpen.clash
    :open => {}
  }

  list_of(register, reservation, standing.copies.map(found => register.piece(found.id)), today)
}

fn list_of(register: Register, reservation: Reservation, pieces: [Piece], today: Day) -> Printout {
  claim if succeeds {
    result.text == list_text(reservation, items(register.parties, register.works, pieces, today))
  }

  // It's refused only to protect a private party whose name was found in it, and then always.
  claim fails == register.parties.any(party => {
    party.is_private
      and privacy.is_named(
        party,
        list_phrases(reservation, items(register.parties, register.works, pieces, today)),
      )
  })

  // It calls for a warning exactly when it has part of the name of one of its private lenders.
  claim if succeeds {
    searched = list_phrases(reservation, items(register.parties, register.works, pieces, today))
    result.clues.is_empty() == every piece in pieces {
      lender = register.party(piece.ownership.presumed_on(today))
      if lender.is_private { names.telling_parts(lender.name, searched).is_empty() }
    }
  }

  listed = items(register.parties, register.works, pieces, today)
  lenders = pieces.map(piece => piece.ownership.presumed_on(today))
  clues = privacy.check(register, :list, lenders, list_phrases(reservation, listed))
  Printout {
    kind: :list,
    file_stem: "reservation-{reservation.number}",
    text: list_text(reservation, listed),
    clues,
  }
}

fn items(parties: [Party], works: [Work], pieces: [Piece], today: Day) -> List<Item> {
  // Each copy is listed with today's owner, or else its first, who is named unless they're private.
  claim result.size == pieces.size
  claim every at, item in result {
    piece = pieces[at]
    owner = parties[Int(piece.ownership.on(today) else piece.ownership.changes[0].value)]
    item.work == works[Int(piece.work)]
      and item.number == piece.number
      and if owner.is_private { item.lender is none } else { item.lender == owner.name }
  }

  pieces.map(piece => Item {
    work: works[Int(piece.work)],
    number: piece.number,
    lender: public_name(parties[Int(piece.ownership.presumed_on(today))]),
  })
}

// Returns the parts of a list that a private name could be inside, each once.
fn list_phrases(reservation: Reservation, listed: [Item]) -> List<Phrase> {
  var texts = Set.of([reservation.name])
  for item in listed {
    texts.extend([item.work.title, item.work.year, item.work.medium])
    if item.lender is some(name) { texts.add(name) }
  }

  texts.keys().map(text => Phrase(text))
}

fn list_text(reservation: Reservation, listed: [Item]) -> Text {
  var text = "{reservation.name}\n"
  text += "Exhibition: {reservation.proposal.showing().text()}\n"
  text += "Deadline: {days.date_text(reservation.deadline)}\n"
  for item in listed {
    text += "\n{caption(item.work, item.number)}Lender: {item.lender else private_credit}\n"
  }

  text
}
