import ./catalog { WorkId }
import ./days { Span }
import ./fixtures {
  collector, day, gallery, loan, march_loan, museum, onward, sale, shipment, span, stock_piece,
}

fn lent_for_march() -> Piece {
  var piece = stock_piece()
  piece.book(march_loan())
  piece.ship(shipment(gallery, museum, span("2026-02-25", "2026-02-27")))
  piece
}

fn back_on(piece: Piece, today: Str = "2027-01-07") -> Text {
  days.date_text(return_day(piece, march_loan(), day(today)) else return "unknown")
}

test "a loan is expected back on time, until it's overdue" {
  expect back_on(lent_for_march(), today: "2026-03-31") == "2026-04-05"
  expect back_on(lent_for_march(), today: "2026-04-01") == "unknown"
}

test "a copy is back when it arrives, but not before it was agreed" {
  (journey, expected) = each(
    (span("2026-03-10", "2026-03-12"), "2026-04-05"),
    (span("2026-04-01", "2026-04-02"), "2026-04-05"),
    (span("2026-03-31", "2026-04-20"), "2026-04-20"),
    (span("2026-06-01", "2026-06-03"), "2026-06-03"),
    (onward("2026-04-01"), "unknown"),
  )
  var piece = lent_for_march()
  piece.ship(shipment(museum, gallery, journey))
  expect back_on(piece) == expected
}

test "a borrower who buys the copy needn't return it, but a sale to another changes nothing" {
  (buyer, expected) = each((museum, "2026-07-01"), (collector, "unknown"))
  var piece = lent_for_march()
  piece.sell(sale("2026-07-01", gallery, buyer))
  expect back_on(piece) == expected
}

test "a loan that was renewed isn't overdue until the renewal is" {
  var piece = lent_for_march()
  piece.book(loan(span("2026-04-01", "2026-06-30")))
  expect back_on(piece, today: "2026-05-01") == "2026-07-05"
  expect back_on(piece, today: "2026-07-01") == "unknown"
}

test "the gallery's own show needs no shipment back" {
  own_show = Booking { ..march_loan(), party: gallery, travel_days: 0, borrowers: [] }
  expect return_day(stock_piece(), own_show, day("2027-01-07")) == day("2026-03-31")
}

// The copy is lent for March, and goes to the museum on these days.
fn sent(journey: Span) -> Piece {
  var piece = stock_piece()
  piece.book(march_loan())
  piece.ship(shipment(gallery, museum, journey))
  piece
}

test "a copy that reaches the borrower after the loan's last day still has to come back" {
  var piece = sent(span(each("2026-03-29", "2026-03-31", "2026-04-01"), "2026-04-02"))
  expect back_on(piece) == "unknown"
  expect back_on(piece, today: "2026-03-01") == "2026-04-07"
  piece.ship(shipment(museum, gallery, span("2026-06-01", "2026-06-03")))
  expect back_on(piece) == "2026-06-03"
}

test "so does one whose records begin with the borrower, unless the borrower owns it by then" {
  (owner, kept, sent_back) =
    each((gallery, "unknown", "2026-12-08"), (museum, "2026-04-05", "2026-04-05"))
  var piece = Piece.new(WorkId(0), 1, day("2026-12-01"), owner, museum)
  piece.book(march_loan())
  piece.book(loan(span("2027-02-01", "2027-02-28")))
  expect back_on(piece) == kept
  piece.ship(shipment(museum, gallery, span("2026-12-05", "2026-12-08")))
  expect back_on(piece) == sent_back
}

test "a loan from before the records is back on time if they begin with someone else" {
  var piece = Piece.new(WorkId(0), 1, day("2026-12-01"), gallery, gallery)
  piece.book(march_loan())
  expect back_on(piece) == "2026-04-05"
}

test "a copy that's sent after the end belongs to the borrower's nearer booking" {
  (next_starts, expected) = each(("2026-04-19", "2026-04-05"), ("2026-04-20", "unknown"))
  var piece = sent(span("2026-04-08", "2026-04-10"))
  piece.book(loan(span(next_starts, "2026-04-30")))
  expect back_on(piece) == expected
}

test "a loan that came back isn't reopened when the copy goes there again" {
  var piece = lent_for_march()
  piece.ship(shipment(museum, gallery, span("2026-04-01", "2026-04-02")))
  piece.ship(shipment(gallery, museum, span("2026-12-01", "2026-12-02")))
  expect back_on(piece) == "2026-04-05"
}

test "a move between the borrower's own buildings isn't a return" {
  var piece = lent_for_march()
  piece.ship(shipment(museum, museum, span("2026-05-01", "2026-05-02")))
  expect back_on(piece) == "unknown"
}

test "a copy that changes trucks on the way isn't back until the last one arrives" {
  var piece = lent_for_march()
  piece.ship(shipment(museum, collector, span("2026-06-01", "2026-06-03")))
  piece.ship(shipment(collector, gallery, span("2026-06-03", "2026-06-20")))
  expect back_on(piece) == "2026-06-20"
}

test "a borrower who has sold the copy has to return it like any other" {
  var piece = lent_for_march()
  piece.sell(sale("2026-03-05", gallery, museum))
  piece.sell(sale(each("2026-03-30", "2026-03-31"), museum, collector))
  expect back_on(piece) == "unknown"
}

test "of two renewals the later counts, whichever is listed first" {
  (first, second) = each(("2026-06-30", "2026-09-30"), ("2026-09-30", "2026-06-30"))
  var piece = lent_for_march()
  for last in [first, second] { piece.book(loan(span("2026-04-01", last))) }
  expect back_on(piece, today: "2026-05-01") == "2026-10-05"
}

test "a copy that leaves the borrower on the day its records begin rests after it arrives" {
  var piece = Piece.new(WorkId(0), 1, day("2026-12-01"), gallery, museum)
  piece.book(march_loan())
  piece.ship(shipment(museum, gallery, span("2026-12-01", "2026-12-08")))
  expect back_on(piece) == "2026-12-08"
}

test "a copy that a borrower keeps on hold still needs the loan's days to travel back" {
  var piece = lent_for_march()
  piece.book(Booking { ..loan(span("2026-04-01", "2026-06-30")), kind: :promise, travel_days: 0 })
  expect back_on(piece, today: "2026-05-01") == "2026-07-05"
}

// The collector organizes a show at the museum, which has the copy when the loan ends.
fn lent_through_organizer() -> Piece {
  var piece = stock_piece()
  piece.book(Booking { ..march_loan(), party: collector, borrowers: [collector, museum] })
  piece.ship(shipment(gallery, museum, span("2026-02-25", "2026-02-27")))
  piece
}

fn first_return(piece: Piece) -> Day? { return_day(piece, piece.bookings[0], day("2027-01-07")) }

test "a move from one of a loan's borrowers to the other isn't a return" {
  var piece = lent_through_organizer()
  piece.ship(shipment(museum, collector, span("2026-05-01", "2026-05-02")))
  expect first_return(piece) is none
  piece.ship(shipment(collector, gallery, span("2026-06-01", "2026-06-03")))
  expect first_return(piece) == day("2026-06-03")
}

test "a copy that one borrower buys while the other has it is back when it reaches the buyer" {
  var piece = lent_through_organizer()
  piece.sell(sale(each("2025-01-01", "2026-04-20"), gallery, collector))
  expect first_return(piece) is none
  piece.ship(shipment(museum, collector, span("2026-05-01", "2026-05-02")))
  expect first_return(piece) == day("2026-05-02")
}

test "only the borrower who has the copy can renew its loan" {
  party = each(museum, collector)
  var piece = lent_through_organizer()
  piece.book(Booking { ..loan(span("2026-04-01", "2027-06-30")), party, borrowers: [party] })
  expect first_return(piece) == if party == museum { day("2027-07-05") } else { none }
}
