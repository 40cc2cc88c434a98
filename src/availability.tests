import ./catalog { WorkId }
import ./commitments { Reason }
import ./fixtures {
  coastlines, collector, day, gallery, loan, museum, onward, proposal, sale, shipment, span,
  stock_piece,
}

// The copy leaves on August 25, is back on December 7, and has rested by the end of January 6.
fn obstacle_for_fall(piece: Piece) -> Obstacle? {
  fall = Proposal { opens: day("2027-09-01"), closes: day("2027-11-30"), travel_days: 7 }
  obstacle(piece, 30, fall, day("2027-01-07"))
}

fn reason_for_fall(piece: Piece) -> Reason? {
  :committed(commitment) = try obstacle_for_fall(piece) else panic("the copy isn't on record")
  commitment.reason
}

fn reason_with(booking: Booking) -> Reason? {
  var piece = stock_piece()
  piece.book(booking)
  reason_for_fall(piece)
}

test "an earlier loan has to be back and rested before the copy leaves" {
  expect reason_with(loan(span("2027-05-01", "2027-07-20"))) is none
  expect reason_with(loan(span("2027-05-01", "2027-07-21"))) == :rest
  expect reason_with(loan(span("2027-05-01", "2027-08-20"))) == :travel
  expect reason_with(loan(span("2027-05-01", "2027-08-25"))) == :loan
}

test "the copy has to be back and rested before it leaves for a later loan" {
  expect reason_with(loan(span("2028-01-12", "2028-03-01"))) is none
  expect reason_with(loan(span("2028-01-11", "2028-03-01"))) == :travel
}

test "a promise of a single day is enough to hold a copy back" {
  expect reason_with(Booking { ..loan(span("2027-10-10", "2027-10-10")), kind: :promise })
    == :promise
}

test "a loan that ends in the far future, or never, holds a copy back" {
  expect reason_with(loan(each(onward("2021-01-01"), span("2021-01-01", "9999-12-31")))) == :loan
}

test "a shipment counts from the day that it departs through the day that it arrives" {
  (when, is_free) = each(
    (span("2027-08-20", "2027-08-24"), true),
    (span("2027-08-20", "2027-08-25"), false),
    (span("2027-10-10", "2027-10-10"), false),
    (span("2028-01-06", "2028-01-09"), false),
    (span("2028-01-07", "2028-01-09"), true),
    (onward("2026-12-01"), false),
  )
  var piece = stock_piece()
  piece.ship(shipment(gallery, collector, when))
  expect reason_for_fall(piece) == if is_free { none } else { :shipment }
}

test "a copy that a borrower never sent back isn't offered" {
  var piece = stock_piece()
  piece.book(loan(span("2024-03-01", "2024-03-31")))
  piece.ship(shipment(gallery, museum, span("2024-02-25", "2024-02-27")))
  expect reason_for_fall(piece) == :unreturned
}

test "a sale doesn't commit a copy" {
  var piece = stock_piece()
  piece.sell(sale("2027-10-10", gallery, collector))
  expect reason_for_fall(piece) is none
}

test "any commitment is a better reason than records that begin too late" {
  var piece = Piece.new(WorkId(0), 1, day("2027-08-26"), gallery, gallery)
  expect obstacle_for_fall(piece) == :before_records(day("2027-08-26"))
  piece.book(loan(span("2027-05-01", "2027-07-21")))
  expect reason_for_fall(piece) == :rest
}

fn reserved_piece() -> Piece {
  var piece = stock_piece()
  piece.reserve(coastlines())
  piece
}

test "a reservation leaves room for the travel and the rest of both showings" {
  (opens, closes, label) = each(
    ("2028-03-13", "2028-03-31", "Reserved"),
    ("2028-03-14", "2028-03-31", "Free"),
    ("2027-05-01", "2027-05-19", "Free"),
    ("2027-05-01", "2027-05-20", "Reserved"),
  )
  found = obstacle(reserved_piece(), 90, proposal(opens, closes), day("2027-01-07"))
  expect (found?.label() else "Free") == label
}

test "a reservation holds through its deadline, and no longer" {
  fall = coastlines().proposal
  expect obstacle(reserved_piece(), 90, fall, day("2027-02-06")) is not none
  expect obstacle(reserved_piece(), 90, fall, day("2027-02-07")) is none
}

test "any other commitment is a better reason than a reservation, but late records aren't" {
  var piece = Piece.new(WorkId(0), 1, day("2027-08-26"), gallery, gallery)
  piece.reserve(coastlines())
  expect reason_for_fall(piece) == :reserved
  piece.book(loan(span("2027-05-01", "2027-07-21")))
  expect reason_for_fall(piece) == :rest
}

test "a reservation doesn't let a borrower keep a copy that's overdue" {
  var piece = reserved_piece()
  piece.book(loan(span("2024-03-01", "2024-03-31")))
  piece.ship(shipment(gallery, museum, span("2024-02-25", "2024-02-27")))
  expect obstacle(piece, 30, proposal("2030-01-01", "2030-01-31"), day("2027-01-07"))?.label()
    == "Not returned"
}
