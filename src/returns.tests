import ./fixtures {
  collector, day, gallery, loan, museum, onward, sale, shipment, span, stock_piece,
}

fn march_loan() -> Booking { loan(span("2026-03-01", "2026-03-31")) }

fn lent_for_march() -> Piece {
  var piece = stock_piece()
  piece.book(march_loan())
  piece.ship(shipment(gallery, museum, span("2026-02-25", "2026-02-27")))
  piece
}

fn back_on(piece: Piece, today: Str = "2027-01-07") -> Text {
  days.date_text(return_day(piece, march_loan(), day(today)) else return "unknown")
}

test "a loan is expected back on time, until it's overdue" {
  expect back_on(lent_for_march(), today: "2026-03-31") == "2026-04-05"
  expect back_on(lent_for_march(), today: "2026-04-01") == "unknown"
}

test "a copy is back when it arrives, but not before it was agreed" {
  (journey, expected) = each(
    (span("2026-03-10", "2026-03-12"), "2026-04-05"),
    (span("2026-04-01", "2026-04-02"), "2026-04-05"),
    (span("2026-03-31", "2026-04-20"), "2026-04-20"),
    (span("2026-06-01", "2026-06-03"), "2026-06-03"),
    (onward("2026-04-01"), "unknown"),
  )
  var piece = lent_for_march()
  piece.ship(shipment(museum, gallery, journey))
  expect back_on(piece) == expected
}

test "a borrower who buys the copy needn't return it, but a sale to another changes nothing" {
  (buyer, expected) = each((museum, "2026-07-01"), (collector, "unknown"))
  var piece = lent_for_march()
  piece.sell(sale("2026-07-01", gallery, buyer))
  expect back_on(piece) == expected
}

test "a loan that was renewed isn't overdue until the renewal is" {
  var piece = lent_for_march()
  piece.book(loan(span("2026-04-01", "2026-06-30")))
  expect back_on(piece, today: "2026-05-01") == "2026-07-05"
  expect back_on(piece, today: "2026-07-01") == "unknown"
}

test "the gallery's own show needs no shipment back" {
  own_show = Booking { ..march_loan(), party: gallery, travel_days: 0, is_in_house: true }
  expect return_day(stock_piece(), own_show, day("2027-01-07")) == day("2026-03-31")
}
