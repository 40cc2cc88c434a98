import ./fixtures {
  collector, day, gallery, museum, onward, sale, shipment, shipper, span, stock_piece,
}

fn at_the_museum() -> Piece {
  var piece = stock_piece()
  piece.ship(shipment(gallery, museum, span("2024-03-01", "2024-03-04")))
  piece
}

fn Piece.keeper_on(self, date: Str) -> PartyId? { (try @custody.on(day(date))).keeper() }

test "a shipment passes a copy through the shipper's hands, and leaves its owner alone" {
  piece = at_the_museum()
  expect piece.keeper_on("2024-02-29") == gallery
  expect piece.keeper_on(each("2024-03-01", "2024-03-03")) == shipper
  expect piece.keeper_on("2024-03-04") == museum
  expect piece.ownership.on(day("2024-03-04")) == gallery
}

test "a copy that's sold while it's away stays where it is" {
  var piece = at_the_museum()
  piece.sell(sale("2024-04-01", gallery, collector))
  expect piece.ownership.on(day("2024-03-31")) == gallery
  expect piece.ownership.on(day("2024-04-01")) == collector
  expect piece.keeper_on("2024-04-01") == museum
}

test "only the owner can sell" {
  var piece = at_the_museum()
  expect piece.sell(sale("2024-04-01", museum, collector)) fails :owned_by(_)
  expect piece.sell(sale("2019-12-31", gallery, collector)) fails :before_records(_)
  piece.sell(sale("2024-04-01", gallery, collector))
  expect piece.sell(sale("2024-04-01", gallery, museum)) fails :owned_by(_)
}

test "a copy can only leave the place where it is" {
  var piece = at_the_museum()
  expect piece.ship(shipment(gallery, collector, onward("2024-05-01"))) fails :held_by(_)
  expect piece.ship(shipment(museum, gallery, onward("2024-03-03"))) fails :still_traveling
  expect piece.ship(shipment(gallery, museum, onward("2019-12-31"))) fails :before_records(_)
  expect piece.ship(
    shipment(museum, gallery, span("2024-05-02", "2024-05-01"))
  ) fails :arrives_before_leaving
}

test "a copy can go on the day it arrives, and is with the shipper until an arrival is known" {
  var piece = at_the_museum()
  piece.ship(shipment(museum, collector, onward("2024-03-04")))
  expect piece.keeper_on("2099-01-01") == shipper
  expect piece.ship(shipment(collector, gallery, onward("2025-01-01"))) fails :still_traveling
}
