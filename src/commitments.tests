import ./catalog { ExhibitionId }
import ./fixtures { day, gallery, loan, march_loan, museum, onward, shipment, span, stock_piece }

fn stages_of(booking: Booking) -> List<Text> {
  of_booking(stock_piece(), booking, 30, day("2026-01-01"))
    .map(stage => "{stage.reason.name} {stage.span.text()}")
}

test "a loan has travel on both sides, and then a rest" {
  expect stages_of(march_loan()) == [
    "travel 2026-02-24 to 2026-02-28",
    "loan 2026-03-01 to 2026-03-31",
    "travel 2026-04-01 to 2026-04-05",
    "rest 2026-04-06 to 2026-05-05",
  ]
}

test "a promise is followed by a rest only if it's for an exhibition" {
  hold = Booking { ..march_loan(), kind: :promise }
  expect stages_of(hold).last() == "travel 2026-04-01 to 2026-04-05"
  expect stages_of(Booking { ..hold, exhibition: ExhibitionId(0) }).last()
    == "rest 2026-04-06 to 2026-05-05"
}

test "a loan with no end never comes back" {
  expect stages_of(loan(onward("2026-03-01"))).last() == "loan 2026-03-01 onward"
}

test "a copy that stays on with its borrower isn't said to be traveling all that time" {
  var piece = stock_piece()
  piece.ship(shipment(gallery, museum, span("2026-02-25", "2026-02-27")))
  piece.ship(shipment(museum, gallery, span("2026-11-01", "2026-11-05")))
  stages = of_booking(piece, march_loan(), 30, day("2026-06-01"))
  expect stages[2..].map(stage => "{stage.reason.label} {stage.span.text()}") == [
    "Not yet back 2026-04-01 to 2026-10-31",
    "Traveling 2026-11-01 to 2026-11-05",
    "Resting 2026-11-06 to 2026-12-05",
  ]
}
