import ./fixtures { day }
import ./sample

test "copies are in order of artist, title and number" {
  register = sample.gallery()
  labels = register.pieces.map(piece => register.label(piece))
  expect labels.size == 15
  expect labels[4..6] == ["Low Tide 5/5", "Night Ferry 1/3"]
  expect labels[12..14] == ["Stairwell, Osaka 2/2", "Birch Study IV 1/3"]
}

test "sales and shipments can be listed in any order, and ids in any case" {
  register = sample.gallery_with([
    ("sales.csv", "tide,4,2025-02-01,corvid,voss\nTIDE,4,2025-01-01,Okafor,corvid"),
    ("shipments.csv", "tide,4,swift,vault,voss,2025-03-01,"),
    ("shipments.csv", "tide,4,meridian,halden,vault,2025-03-01,2025-03-01"),
  ])
  piece = register.piece(sample.find(register, "Low Tide 4/5"))
  expect piece.ownership.changes.map(change => register.party(change.value).name)
    == ["Inés Okafor", "Corvid Foundation", "Margit Voss"]
  expect piece.custody.changes.map(change => register.party(change.value.keeper()).name)
    == ["Halden Gallery", "Meridian Freight", "Dockside Storage", "Swift Art Transit"]
}

test "so can several shipments of a copy within one day" {
  register = sample.gallery_with([
    ("shipments.csv", "tide,4,swift,halden,voss,2025-03-01,2025-03-01"),
    ("shipments.csv", "tide,4,swift,vault,halden,2025-03-01,2025-03-01"),
    ("shipments.csv", "tide,4,swift,halden,vault,2025-03-01,2025-03-01"),
  ])
  piece = register.piece(sample.find(register, "Low Tide 4/5"))
  expect piece.custody.changes.size == 7
  expect register.party(piece.custody.latest().value.keeper()).name == "Margit Voss"
}

test "a booking keeps its terms" {
  register = sample.gallery()
  own_show = register.piece(sample.find(register, "Stairwell, Osaka 1/2")).bookings[0]
  promise = register.piece(sample.find(register, "Stairwell, Osaka 2/2")).bookings[0]
  expect own_show.kind is :loan and own_show.is_in_house
  expect promise.kind is :promise and not promise.is_in_house and promise.travel_days == 14
  expect promise.span.first == day("2027-10-08") and promise.span.last == day("2028-01-23")
}

test "an artist is the same artist in capitals" {
  register = sample.gallery_with([("works.csv", "new,INÉS OKAFOR,New,,,1,0")])
  expect register.works.last()?.artist == "Inés Okafor"
}

test "a row that contradicts the others is refused" {
  (file, line, message) = each(
    ("parties.csv", "VOSS,Another,no,no", "the id VOSS is used twice"),
    (
      "parties.csv",
      "v2,margit voss,no,no",
      "margit voss is listed both as private and as not private",
    ),
    ("parties.csv", "new,New Buyer,,no", "private has to be yes or no"),
    ("works.csv", "new,Ann,Title,,,3,", "rest_days has to be a number of days"),
    ("copies.csv", "tide,6,2025-01-01,halden,halden", "an edition of 5 has no number 6"),
    ("copies.csv", "tide,5,2025-01-01,halden,halden", "this copy is listed twice"),
    ("sales.csv", "birch,3,2025-01-01,halden,voss", "this copy isn't in copies.csv"),
    ("sales.csv", "tide,4,2025-01-01,okafor,x", "buyer is x, which isn't an id in parties.csv"),
    ("sales.csv", "salt,1,2025-01-01,okafor,aare", "on that date this copy belongs to Margit Voss"),
    (
      "sales.csv",
      "tide,4,2001-01-01,okafor,voss",
      "this copy's records begin later, on 2022-01-10",
    ),
    (
      "shipments.csv",
      "salt,1,swift,voss,aare,2025-01-01,",
      "on that date this copy is with Dockside Storage",
    ),
    (
      "shipments.csv",
      "ferry,2,swift,adeyemi,aare,2027-05-01,",
      "this copy hasn't arrived from its last shipment by then",
    ),
    ("loans.csv", "tide,4,aare,,1/9/27,,7", "starts has to be a date, such as 2027-09-15"),
    (
      "promises.csv",
      "tide,4,aare,edges,2026-10-08,2027-01-23,7",
      "these dates miss the exhibition, which is 2027-10-08 to 2028-01-23",
    ),
  )
  problem = sheet.Problem { file, line: sample.file_text(file).count("\n") + 1, message }
  _ = sample.gallery_with([(file, line)]) catch refused {
    expect refused.problems == [problem]
    return
  }

  panic("{line} was accepted")
}
