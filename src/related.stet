// The pages that lead from an owner, any other party or an exhibition to its works.
import text_search
import ./catalog { ExhibitionId, PartyId }
import ./days { Day }
import ./pages { Column, Listing, Row, caption_cells, caption_columns, whereabouts_text }
import ./piece { Piece }
import ./register { PieceId, Register }
import ./timeline { Timeline }

// How a party is connected to a copy, with the closest ties first.
table Tie   | label: Str {
  owns      | "Owns"
  will_own  | "Will own"
  owned     | "Owned"
  borrower  | "Borrower"
  promised  | "Promised"
  has       | "Has it"
  will_have | "Will have it"
  had       | "Had it"
}

type Tense = present | future | past

// Returns when a timeline has a value that matches, or none if it never does.
fn tense<T: Copy>(line: Timeline<T>, today: Day, matches: fn(T) -> Bool) -> Tense? {
  latest = try line.changes.last_where(change => matches(change.value))
  if line.on(today) is some(value) and matches(value) { return :present }
  if latest.day > today { :future } else { :past }
}

fn ties(piece: Piece, party: PartyId, today: Day) -> List<Tie> {
  var found = List<Tie>()
  if tense(piece.ownership, today, owner => owner == party) is some(when) {
    found.push(match when {
      :present => :owns
      :future => :will_own
      :past => :owned
    })
  }

  for booking in piece.bookings {
    if booking.party == party {
      found.push_unique(if booking.kind is :loan { :borrower } else { :promised })
    }
  }

  if tense(piece.custody, today, custody => custody.keeper() == party) is some(when) {
    found.push(match when {
      :present => :has
      :future => :will_have
      :past => :had
    })
  }

  found
}

pub fn party_listing(register: Register, party: PartyId, today: Day) -> Listing {
  var found = List<(Tie, Row)>()
  for at, piece in register.pieces {
    connection = ties(piece, party, today)
    closest = connection.first() else continue
    details: List<Text> = [
      connection.map(tie => tie.label).join(", "),
      whereabouts_text(register, piece, today),
    ]
    found.push(
      (closest, Row { cells: caption_cells(register, piece) + details, link: :piece(PieceId(at)) })
    )
  }

  found.sort_by(entry => Int(entry.0))
  Listing {
    summary: "Owns {found.count(entry => entry.0 is :owns).with_noun("copy", "copies")}",
    columns: caption_columns
      + [Column { title: "Connection", is_short: true }, Column { title: "Whereabouts" }],
    rows: found.map(entry => entry.1),
  }
}

pub fn exhibition_listing(register: Register, exhibition: ExhibitionId, today: Day) -> Listing {
  var rows = List<Row>()
  for at, piece in register.pieces {
    bookings = piece.bookings.filter(booking => booking.exhibition == exhibition)
    if bookings.is_empty() { continue }
    terms = if bookings.any(booking => booking.kind is :loan) { "Loan" } else { "Promise" }
    details: List<Text> = [
      terms,
      pages.owner_text(register, piece, today),
      whereabouts_text(register, piece, today),
    ]
    rows.push(Row { cells: caption_cells(register, piece) + details, link: :piece(PieceId(at)) })
  }

  Listing {
    summary: rows.size.with_noun("copy", "copies"),
    columns: caption_columns + [
      Column { title: "Terms", is_short: true },
      Column { title: "Owner" },
      Column { title: "Whereabouts" },
    ],
    rows,
  }
}

// Lists everyone who has ever owned a copy, by name.
pub fn owners_listing(register: Register, today: Day) -> Listing {
  var owned_today = Map<PartyId, Int>()
  for piece in register.pieces {
    for change in piece.ownership.changes { _ = owned_today.get_or_insert(change.value, 0) }
    if piece.ownership.on(today) is some(owner) { owned_today.increment(owner) }
  }

  rows = owned_today.map((id, count) => {
    owner = register.party(id)
    Row {
      cells: [owner.name, if owner.is_private { "Private" } else { "" }, "{count}"],
      link: :party(id),
    }
  })

  Listing {
    summary: rows.size.with_noun("owner", "owners"),
    columns: [
      Column { title: "Owner" },
      Column { title: "Privacy" },
      Column { title: "Copies today" },
    ],
    rows: rows.sorted_by(row => text_search.fold(row.cells[0])),
  }
}

// Lists the exhibitions, latest first.
pub fn exhibitions_listing(register: Register) -> Listing {
  ids = List.filled_by(register.exhibitions.size, at => ExhibitionId(at))
  rows = ids.sorted_by(id => -register.exhibition(id).span.first).map(id => {
    exhibition = register.exhibition(id)
    Row {
      cells: [exhibition.title, register.party(exhibition.venue).name, exhibition.span.text()],
      link: :exhibition(id),
    }
  })

  Listing {
    summary: rows.size.with_noun("exhibition", "exhibitions"),
    columns: [
      Column { title: "Exhibition" },
      Column { title: "Venue" },
      Column { title: "Dates", is_short: true },
    ],
    rows,
  }
}
