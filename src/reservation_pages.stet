// The pages that list the reservations, and the copies of one.
import ./days { Day }
import ./pages { Column, Listing, Row, caption_cells, caption_columns }
import ./piece { Reservation }
import ./register { Register }
import ./reserving

pub fn all_listing(register: Register, today: Day) -> Listing {
  rows = reserving.standings(register, today).map(standing => {
    reservation = standing.reservation
    Row {
      cells: [
        "{reservation.number}",
        reservation.name,
        reservation.proposal.showing().text(),
        days.date_text(reservation.deadline),
        standing.copies.size.with_commas(),
        standing.state(today).label,
      ],
      link: :reservation(reservation),
    }
  })

  Listing {
    summary: rows.size.with_noun("reservation", "reservations"),
    columns: [
      Column { title: "No.", is_short: true },
      Column { title: "Name" },
      Column { title: "Dates", is_short: true },
      Column { title: "Deadline", is_short: true },
      Column { title: "Copies", is_short: true },
      Column { title: "State", is_short: true },
    ],
    rows,
  }
}

pub fn listing(register: Register, reservation: Reservation, today: Day) -> Listing {
  standing = reserving.standing(register, reservation, today)
  rows = standing.copies.map(found => {
    piece = register.piece(found.id)
    details: List<Text> = [
      pages.owner_text(register, piece, today),
      found.obstacle?.label() else "Free",
    ]
    Row { cells: caption_cells(register, piece) + details, link: :piece(found.id) }
  })

  Listing {
    summary: "{standing.state(today).label}, {rows.size.with_noun("copy", "copies")}",
    columns: caption_columns
      + [Column { title: "Owner" }, Column { title: "Those dates", is_short: true }],
    rows,
  }
}
