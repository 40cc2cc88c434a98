// Words a reservation for its curator. It says nothing of whereabouts or other commitments.
part of provenance

pub data NotOpen { state: State }

// A copy on the list. A private lender has no name here.
data Item { work: Work, number: Int, lender: Text? }

pub fn curator_list(register: Register, reservation: Reservation, today: Day) -> Printout {
  standing = reserving.standing(register, reservation, today)
  state = standing.state(today)
  if state is not :open { fail NotOpen { state } }

  list_of(register, reservation, standing.copies.map(found => register.piece(found.id)), today)
}

fn list_of(register: Register, reservation: Reservation, pieces: [Piece], today: Day) -> Printout {
  listed = items(register.parties, register.works, pieces, today)
  printed = list_phrases(reservation, listed)
  for party in register.parties {
    if party.is_private and is_named(party, printed) { fail WouldName { name: party.name } }
  }

  clues =
    private_lenders(register, pieces, today).filter_map(id => clue_to(register.party(id), printed))
  Printout {
    kind: :list,
    file_stem: "reservation-{reservation.number}",
    text: list_text(reservation, listed),
    clues,
  }
}

fn items(parties: [Party], works: [Work], pieces: [Piece], today: Day) -> List<Item> {
  pieces.map(piece => Item {
    work: works[Int(piece.work)],
    number: piece.number,
    lender: public_name(parties[Int(piece.ownership.presumed_on(today))]),
  })
}

// In the list's order, and each once.
fn private_lenders(register: Register, pieces: [Piece], today: Day) -> List<PartyId> {
  Set.of(pieces.map(piece => piece.ownership.presumed_on(today)))
    .keys()
    .filter(id => register.party(id).is_private)
}

// Returns the parts of a list that a private name could be inside, each once.
fn list_phrases(reservation: Reservation, listed: [Item]) -> List<Phrase> {
  var texts = Set.of([reservation.name])
  for item in listed {
    texts.extend([item.work.title, item.work.year, item.work.medium])
    if item.lender is some(name) { texts.add(name) }
  }

  texts.keys().map(text => Phrase(text))
}

fn list_text(reservation: Reservation, listed: [Item]) -> Text {
  var text = "{reservation.name}\n"
  text += "Exhibition: {reservation.proposal.showing().text()}\n"
  text += "Deadline: {days.date_text(reservation.deadline)}\n"
  for item in listed {
    text += "\n{caption(item.work, item.number)}Lender: {item.lender else private_credit}\n"
  }

  text
}
