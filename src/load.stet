// Builds the register from the gallery's CSV files. A bad row refuses them all, since a register
// that lacked one promise would offer a copy that isn't free.
import text_search
import unicode
import ./availability { Proposal }
import ./catalog { Exhibition, ExhibitionId, Party, PartyId, Work, WorkId }
import ./piece { Booking, BookingKind, Gap, Journey, Piece, Reservation, Sale, Shipment }
import ./register { Register }
import ./reservation_file
import ./routes { Leg }
import ./sheet { Problem, Row }
import ./days

// Each file refers only to those above it.
table File     | columns: Str {
  parties      | "id name private gallery"
  works        | "id artist title year medium edition_size rest_days"
  exhibitions  | "id title venue opens closes"
  copies       | "work number since owner holder"
  sales        | "work number date seller buyer"
  shipments    | "work number shipper from to departs arrives"
  loans        | "work number party exhibition starts ends travel_days"
  promises     | "work number party exhibition starts ends travel_days"
  reservations | reservation_file.columns
}

// `read_file` is given a name such as "sales.csv". This stops at the first file that has problems,
// because they would echo through the later ones.
pub fn from_files<E>(read_file: fn(Str) -> Text fails E) -> Register {
  var loader = Loader {}
  for file in File.all {
    name = "{file.name}.csv"
    rows = sheet.rows(name, read_file(name), file.columns.words().list())
    loader.add(file, rows)
  }

  loader.finish()
}

// Ids and names are kept by `unicode.name_key`, so that their case doesn't matter.
type Loader {
  register: Register = Register {},
  positions: Map<(File, Text), Size> = Map(),
  piece_positions: Map<(WorkId, Int), Size> = Map(),
  privacy_by_name: Map<Text, Bool> = Map(),
  artist_spellings: Map<Text, Text> = Map(),
  first_terms: Map<Int, Reservation> = Map(),
}

fn Loader.add(edit self, file: File, take rows: List<Row>) {
  // Dates sort as text. Sales of the same day stay in the file's order.
  if file is :sales { rows.sort_by(row => row.cell("date")) }

  match file {
    :parties => sheet.handle_all(rows, row => @add_party(row))
    :works => sheet.handle_all(rows, row => @add_work(row))
    :exhibitions => sheet.handle_all(rows, row => @add_exhibition(row))
    :copies => sheet.handle_all(rows, row => @add_piece(row))
    :sales => sheet.handle_all(rows, row => @add_sale(row))
    :shipments => @add_shipments(rows)
    :loans => sheet.handle_all(rows, row => @add_booking(row, :loan))
    :promises => sheet.handle_all(rows, row => @add_booking(row, :promise))
    :reservations => sheet.handle_all(rows, row => @add_reservation(row))
  }
}

fn Loader.finish(take self) -> Register {
  var register = take @register
  keys = register.works.map(work => (text_search.fold(work.artist), text_search.fold(work.title)))
  register.pieces.sort_by(piece => {
    (artist, title) = keys[Int(piece.work)]
    (artist[..], title[..], Int(piece.work), piece.number)
  })

  register
}

fn Loader.add_party(edit self, row: Row) {
  party = Party {
    name: row.required("name"),
    is_private: row.yes_or_no("private"),
    is_gallery: row.yes_or_no("gallery"),
  }

  // A person who was entered twice could otherwise be printed from the second row.
  if @privacy_by_name.get_or_insert(unicode.name_key(party.name), party.is_private)
      != party.is_private {
    fail row.problem("{party.name} is listed both as private and as not private")
  }

  @define(:parties, row, @register.parties.size)
  @register.parties.push(party)
}

fn Loader.add_work(edit self, row: Row) {
  artist = row.required("artist")
  work = Work {
    id: row.cell("id"),
    artist: @artist_spellings.get_or_insert(unicode.name_key(artist), artist),
    title: row.required("title"),
    year: row.text("year"),
    medium: row.text("medium"),
    edition_size: row.positive("edition_size"),
    rest_days: row.day_count("rest_days"),
  }

  @define(:works, row, @register.works.size)
  @register.works.push(work)
}

fn Loader.add_exhibition(edit self, row: Row) {
  exhibition = Exhibition {
    title: row.required("title"),
    venue: @party(row, "venue"),
    span: row.span("opens", "closes"),
  }

  @define(:exhibitions, row, @register.exhibitions.size)
  @register.exhibitions.push(exhibition)
}

fn Loader.add_piece(edit self, row: Row) {
  (work, number) = @piece_key(row)
  size = @register.work(work).edition_size
  if number > size {
    fail row.problem("an edition of {size} has no number {number}")
  }

  if @piece_positions.has((work, number)) { fail row.problem("this copy is listed twice") }

  piece = Piece.new(work, number, row.day("since"), @party(row, "owner"), @party(row, "holder"))
  @piece_positions[(work, number)] = @register.pieces.size
  @register.pieces.push(piece)
}

fn Loader.add_sale(edit self, row: Row) {
  at = @piece_position(row)
  sale = Sale { day: row.day("date"), seller: @party(row, "seller"), buyer: @party(row, "buyer") }
  @register.pieces[at].sell(sale) catch gap { fail row.problem(@explain(gap)) }
}

fn Loader.add_shipments(edit self, rows: [Row]) {
  var problems = List<Problem>(), legs_by_piece = Map<Size, List<Leg>>()
  for at, row in rows {
    (piece, shipment) = (@piece_position(row), @shipment(row)) catch problem {
      problems.push(problem)
      continue
    }

    legs_by_piece.get_or_insert(piece, []).push(Leg { shipment, row: at })
  }

  for piece, legs in legs_by_piece {
    origin = @register.pieces[piece].custody.latest().value.keeper()
    for leg in routes.in_order(origin, legs) {
      @register.pieces[piece].ship(leg.shipment) catch gap {
        problems.push(rows[leg.row].problem(@explain(gap)))
      }
    }
  }

  sheet.refuse_if_any(problems)
}

fn Loader.shipment(self, row: Row) -> Shipment {
  journey = Journey {
    shipper: @party(row, "shipper"),
    from: @party(row, "from"),
    to: @party(row, "to"),
  }

  span = row.span("departs", "arrives")
  Shipment { journey, departs: span.first, arrives: span.last }
}

fn Loader.add_booking(edit self, row: Row, kind: BookingKind) {
  at = @piece_position(row)
  party = @party(row, "party")
  exhibition = @exhibition(row)
  booking = Booking {
    kind,
    party,
    exhibition,
    span: row.span("starts", "ends"),
    travel_days: row.day_count("travel_days"),
    borrowers: @register.borrowers(party, exhibition),
  }

  // A copy may hang for just part of an exhibition, but a mistyped year would leave it on offer.
  if exhibition is some(id) and not @register.exhibition(id).span.overlaps(booking.span) {
    fail row.problem(
      "these dates miss the exhibition, which is {@register.exhibition(id).span.text()}"
    )
  }

  @register.pieces[at].book(booking)
}

fn Loader.add_reservation(edit self, row: Row) {
  number = row.positive("reservation")
  @register.last_reservation = max(@register.last_reservation, number)

  // A released row only keeps its number from being used again, so its copy needn't still exist.
  if not row.cell("released").is_empty() {
    _ = row.day("released")
    return
  }

  at = @piece_position(row)
  reservation = terms(row, number)
  if @first_terms.get_or_insert(number, reservation) != reservation {
    fail row.problem("reservation {number} has another name or other dates in an earlier row")
  }

  if @register.pieces[at].reservations.has(reservation) {
    fail row.problem("this copy is in reservation {number} twice")
  }

  @register.pieces[at].reserve(reservation)
}

fn terms(row: Row, number: Int) -> Reservation {
  (opens, closes) = (row.day("opens"), row.day("closes"))
  if closes < opens { fail row.problem("the closes date is before the opens date") }
  proposal = Proposal { opens, closes, travel_days: row.day_count("travel_days") }
  deadline = row.day("deadline")
  if deadline > proposal.trip().first {
    fail row.problem("the deadline is after the day that the copy leaves")
  }

  Reservation { number, name: row.required("name"), proposal, deadline }
}

fn Loader.explain(self, gap: Gap) -> Text {
  match gap {
    :before_records(day) => "this copy's records begin later, on {days.date_text(day)}"
    :owned_by(owner) => "on that date this copy belongs to {@register.party(owner).name}"
    :held_by(holder) => "on that date this copy is with {@register.party(holder).name}"
    :still_traveling => "this copy hasn't arrived from its last shipment by then"
    :arrives_before_leaving => "this shipment arrives before it departs"
  }
}

fn Loader.define(edit self, file: File, row: Row, position: Size) {
  id = row.required("id")
  key = (file, unicode.name_key(id))
  if @positions.has(key) { fail row.problem("the id {id} is used twice") }
  @positions[key] = position
}

fn Loader.look_up(self, file: File, row: Row, column: Str) -> Size {
  id = row.required(column)
  @positions.get((file, unicode.name_key(id)))
    else fail row.problem("{column} is {id}, which isn't an id in {file.name}.csv")
}

fn Loader.party(self, row: Row, column: Str) -> PartyId { PartyId(@look_up(:parties, row, column)) }

fn Loader.exhibition(self, row: Row) -> ExhibitionId? {
  if row.cell("exhibition").is_empty() { return none }
  ExhibitionId(@look_up(:exhibitions, row, "exhibition"))
}

fn Loader.piece_key(self, row: Row) -> (WorkId, Int) {
  (WorkId(@look_up(:works, row, "work")), row.positive("number"))
}

fn Loader.piece_position(self, row: Row) -> Size {
  @piece_positions.get(@piece_key(row)) else fail row.problem("this copy isn't in copies.csv")
}
