import random
import ./days { Day, Span }
import ./fixtures { coastlines, day }
import ./sample

test "copies are in order of artist, title and number" {
  register = sample.gallery()
  labels = register.pieces.map(piece => register.label(piece))
  expect labels.size == 15
  expect labels[4..6] == ["Low Tide 5/5", "Night Ferry 1/3"]
  expect labels[12..14] == ["Stairwell, Osaka 2/2", "Birch Study IV 1/3"]
}

test "sales and shipments can be listed in any order, and ids in any case" {
  register = sample.gallery_with([
    ("sales.csv", "tide,4,2025-02-01,corvid,voss\nTIDE,4,2025-01-01,Okafor,corvid"),
    ("shipments.csv", "tide,4,swift,vault,voss,2025-03-01,"),
    ("shipments.csv", "tide,4,meridian,halden,vault,2025-03-01,2025-03-01"),
  ])
  piece = register.piece(sample.find(register, "Low Tide 4/5"))
  expect piece.ownership.changes.map(change => register.party(change.value).name)
    == ["Inés Okafor", "Corvid Foundation", "Margit Voss"]
  expect piece.custody.changes.map(change => register.party(change.value.keeper()).name)
    == ["Halden Gallery", "Meridian Freight", "Dockside Storage", "Swift Art Transit"]
}

test "so can several shipments of a copy within one day" {
  register = sample.gallery_with([
    ("shipments.csv", "tide,4,swift,halden,voss,2025-03-01,2025-03-01"),
    ("shipments.csv", "tide,4,swift,vault,halden,2025-03-01,2025-03-01"),
    ("shipments.csv", "tide,4,swift,halden,vault,2025-03-01,2025-03-01"),
  ])
  piece = register.piece(sample.find(register, "Low Tide 4/5"))
  expect piece.custody.changes.size == 7
  expect register.party(piece.custody.latest().value.keeper()).name == "Margit Voss"
}

test "a booking keeps its terms" {
  register = sample.gallery()
  own_show = register.piece(sample.find(register, "Stairwell, Osaka 1/2")).bookings[0]
  promise = register.piece(sample.find(register, "Stairwell, Osaka 2/2")).bookings[0]
  expect own_show.kind is :loan and own_show.borrowers.is_empty()
  expect promise.kind is :promise and promise.travel_days == 14
  expect promise.borrowers == [promise.party]
  expect promise.span.first == day("2027-10-08") and promise.span.last == day("2028-01-23")
}

test "an artist is the same artist in capitals" {
  register = sample.gallery_with([("works.csv", "new,INÉS OKAFOR,New,,,1,0")])
  expect register.works.last()?.artist == "Inés Okafor"
}

test "a row that contradicts the others is refused" {
  (file, line, message) = each(
    ("parties.csv", "VOSS,Another,no,no", "the id VOSS is used twice"),
    (
      "parties.csv",
      "v2,margit voss,no,no",
      "margit voss is listed both as private and as not private",
    ),
    ("parties.csv", "new,New Buyer,,no", "private has to be yes or no"),
    ("parties.csv", "new,,no,no", "name can't be blank"),
    ("works.csv", "new,Ann,Title,,,3,", "rest_days has to be a number of days"),
    ("copies.csv", "tide,6,2025-01-01,halden,halden", "an edition of 5 has no number 6"),
    ("copies.csv", "tide,5,2025-01-01,halden,halden", "this copy is listed twice"),
    ("sales.csv", "birch,3,2025-01-01,halden,voss", "this copy isn't in copies.csv"),
    ("sales.csv", "tide,4,2025-01-01,okafor,x", "buyer is x, which isn't an id in parties.csv"),
    ("sales.csv", "salt,1,2025-01-01,okafor,aare", "on that date this copy belongs to Margit Voss"),
    (
      "sales.csv",
      "tide,4,2001-01-01,okafor,voss",
      "this copy's records begin later, on 2022-01-10",
    ),
    (
      "shipments.csv",
      "salt,1,swift,voss,aare,2025-01-01,",
      "on that date this copy is with Dockside Storage",
    ),
    (
      "shipments.csv",
      "ferry,2,swift,adeyemi,aare,2027-05-01,",
      "this copy hasn't arrived from its last shipment by then",
    ),
    (
      "shipments.csv",
      "tide,4,swift,halden,x,2025-01-01,",
      "to is x, which isn't an id in parties.csv",
    ),
    (
      "shipments.csv",
      "tide,4,swift,halden,aare,2025-01-02,2025-01-01",
      "the arrives date is before the departs date",
    ),
    (
      "shipments.csv",
      "tide,4,swift,halden,aare,2001-01-01,",
      "this copy's records begin later, on 2022-01-10",
    ),
    (
      "loans.csv",
      "tide,4,aare,,2027-09-02,2027-09-01,7",
      "the ends date is before the starts date",
    ),
    ("loans.csv", "tide,4,aare,,1/9/27,,7", "starts has to be a date, such as 2027-09-15"),
    (
      "promises.csv",
      "tide,4,aare,edges,2026-10-08,2027-01-23,7",
      "these dates miss the exhibition, which is 2027-10-08 to 2028-01-23",
    ),
    (
      "reservations.csv",
      "0,A,2027-09-01,2027-11-30,7,2027-02-06,tide,1,",
      "reservation has to be a whole number, from 1 up",
    ),
    ("reservations.csv", "1, ,2027-09-01,2027-11-30,7,2027-02-06,tide,1,", "name can't be blank"),
    (
      "reservations.csv",
      "1,A,2027-09-01,2027-08-31,7,2027-02-06,tide,1,",
      "the closes date is before the opens date",
    ),
    (
      "reservations.csv",
      "1,A,2027-09-01,,7,2027-02-06,tide,1,",
      "closes has to be a date, such as 2027-09-15",
    ),
    (
      "reservations.csv",
      "1,A,2027-09-01,2027-11-30,7,2027-08-26,tide,1,",
      "the deadline is after the day that the copy leaves",
    ),
    (
      "reservations.csv",
      "1,A,2027-09-01,2027-11-30,7,2027-02-06,birch,3,",
      "this copy isn't in copies.csv",
    ),
    (
      "reservations.csv",
      "1,A,2027-09-01,2027-11-30,7,2027-02-06,tide,1,no",
      "released has to be a date, such as 2027-09-15",
    ),
  )
  problem = sheet.Problem { file, line: sample.file_text(file).count("\n") + 1, message }
  _ = sample.gallery_with([(file, line)]) catch refused {
    expect refused.problems == [problem]
    return
  }

  panic("{line} was accepted")
}

test "a reservation reaches each of its copies, and a released row only uses up its number" {
  register = sample.gallery_with([
    ("reservations.csv", "4,Gone,,,,,lost,9,2027-01-05"),
    ("reservations.csv", sample.coastlines_rows()),
  ])
  reserved = register.pieces.filter(piece => not piece.reservations.is_empty())
  expect reserved.map(piece => register.label(piece))
    == ["Low Tide 1/5", "Low Tide 2/5", "Salt Works 3/3"]
  expect reserved.all(piece => piece.reservations == [coastlines()])
  expect register.last_reservation == 4
}

test "a reservation's rows have to agree, and to name each copy once" {
  (name, key, message) = each(
    ("Shores", "tide,4", "reservation 1 has another name or other dates in an earlier row"),
    ("Coastlines", "TIDE,2", "this copy is in reservation 1 twice"),
  )
  rows = sample.coastlines_rows() + sample.reservation_rows(1, name, [key])
  refused = sheet.Refused {
    problems: [sheet.Problem { file: "reservations.csv", line: 5, message }],
  }

  expect sample.gallery_with([("reservations.csv", rows)]) fails refused
}

// The sample's first four parties, of which the first is the gallery.
const party_ids: List<Text> = ["halden", "okafor", "voss", "adeyemi"]

type Small = Int where 0 <= it <= 3

type Event =
  | sale(buyer: Small)
  | shipment(shipper: Small, to: Small, length: Small)
  | booking(kind: BookingKind, party: Small, length: Small?, travel_days: Small)

type Events = List<(Bool, Event)> where it.size <= 12

// Two copies, and the lines of the files that should tell the same story.
data Story { pieces: List<Piece>, lines: List<(Text, Text)> }

// Each event happens to one of the copies, on a day of its own.
fn Story.tell(edit self, is_first: Bool, event: Event, today: Day) {
  edit piece = @pieces[if is_first { 0 } else { 1 }]
  key = "new,{piece.number}"
  date = days.date_text(today)
  match event {
    :sale(buyer) => {
      seller = piece.ownership.latest().value
      piece.sell(Sale { day: today, seller, buyer: PartyId(buyer) })
      @lines.push(("sales.csv", "{key},{date},{party_ids[Int(seller)]},{party_ids[buyer]}"))
    }
    :shipment(shipper, to, length) => {
      from = piece.custody.latest().value.keeper()
      journey = Journey { shipper: PartyId(shipper), from, to: PartyId(to) }
      piece.ship(Shipment { journey, departs: today, arrives: today + length })
      route = "{party_ids[shipper]},{party_ids[Int(from)]},{party_ids[to]}"
      @lines.push(("shipments.csv", "{key},{route},{date},{days.date_text(today + length)}"))
    }
    :booking(kind, party, length, travel_days) => {
      span = Span { first: today, last: length.map(count => today + count) }
      piece.book(Booking {
        kind,
        party: PartyId(party),
        exhibition: none,
        span,
        travel_days,
        borrowers: if party == 0 { [] } else { [PartyId(party)] },
      })

      ends = span.last.map(last => days.date_text(last)) else ""
      @lines.push(("{kind.name}s.csv", "{key},{party_ids[party]},,{date},{ends},{travel_days}"))
    }
  }
}

test "every row reaches its own copy just as it was written, in any order" (
  events: Events,
  seed: u64,
) {
  since = day("2025-12-20")
  var story = Story {
    pieces: [1, 2].map(number => Piece.new(WorkId(5), number, since, PartyId(1), PartyId(number))),
    lines: [
      ("works.csv", "new,Zed,New,,,2,45"),
      ("copies.csv", "new,1,2025-12-20,okafor,okafor"),
      ("copies.csv", "new,2,2025-12-20,okafor,voss"),
    ],
  }

  for at, (is_first, event) in events { story.tell(is_first, event, since + 3 * at) }
  var rng = random.new(seed)
  rng.shuffle(edit story.lines)

  register = sample.gallery_with(story.lines.map(line => (line.0[..], line.1[..])))
  expect register.pieces.size == 17 and register.work(WorkId(5)).rest_days == 45
  for told in story.pieces {
    loaded = register.piece(sample.find(register, "New {told.number}/2"))
    expect loaded.ownership.changes == told.ownership.changes
    expect loaded.custody.changes == told.custody.changes
    expect loaded.bookings.sorted_by(booking => booking.span.first) == told.bookings
  }
}
