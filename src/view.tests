// A Session runs the view with no terminal.
import random
import system { FakeDisk }
import extra/tui { Frame }
import ./availability { Proposal }
import ./catalog { Party, PartyId, Work, WorkId }
import ./fixtures { day }
import ./piece { Piece, Sale }
import ./printouts
import ./sample
import ./register { Register }

with Fs, Disk, FileInfo, FileControl = FakeDisk.new()

const escape = "\x1b"
const down = "\x1b[B"
const okafor = "aokaf\r"
const next_fall = "d2027-09\r2027-11\r\r"

fn sample_app() -> App { App.new(sample.gallery(), day("2027-01-07")) }

fn render(edit session: ui.Session, edit app: App) -> Frame {
  session.render((edit provider) => with ui.View = edit provider {
    show(edit app, "histories", "reservations.csv")
  })
}

fn frame_after(edit app: App, keys: Str, size: (Int, Int) = (100, 30)) -> Frame {
  var session = ui.Session.new(size)
  session.send_keys(keys, uses_alt: false)
  render(edit session, edit app)
}

// Returns the screen's lines after these keys are typed, with each run of spaces made into one.
fn screen_after(keys: Str) -> List<Text> {
  var app = sample_app()
  frame_after(edit app, keys).text().lines().map(line => line.words().list().join(" "))
}

fn shows(keys: Str, text: Str) -> Bool { screen_after(keys).any(line => line.contains(text)) }

test "the list shows who owns each copy, and where it is" {
  screen = screen_after("")
  expect screen.has("Inés Okafor Low Tide 2/5 Margit Voss Northgate Museum")
  expect screen.any(line => line.contains("Night Ferry 2/3 Daniel Adeyemi In transit to Daniel"))
}

test "an artist is chosen by typing or with the arrows" {
  expect shows(okafor, "11 copies") and not shows(okafor, "Stairwell")
  expect shows("a{down}{down}\r", "Artist Mei Harada 2 copies")
  expect shows("{okafor}a\r", "Artist All 15 copies")
  expect shows("aq\r", "Artist Tomas Lindqvist 2 copies")
  expect shows("azz\r{escape}", "Artist All 15 copies")
}

test "dates narrow the list to the free copies, and u shows why the others aren't" {
  keys = "{okafor}{next_fall}"
  expect shows(keys, "6 of 11 copies free")
  expect shows(keys, "Salt Works 1/3") and not shows(keys, "Salt Works 2/3")
  expect shows("{keys}u", "Salt Works 2/3 Inés Okafor Halden Gallery Resting")
  expect shows("{keys}u", "Salt Works 3/3 Inés Okafor Halden Gallery Free")
  expect shows("{keys}c", "Artist All 15 copies")
}

// Each of Okafor's copies that's free, as its row begins.
fn free_copies(app: App, proposal: Proposal) -> List<Text> {
  app.register.pieces
    .filter(piece => app.register.work(piece.work).artist == "Inés Okafor")
    .filter(piece => app.register.obstacle(piece, proposal, app.today) is none)
    .map(piece => app.register.label(piece))
}

test "for any dates, the screen lists and counts just the free copies, and each opens as free" (
  start: u8,
  length: u8,
  travel_days: u8,
) {
  opens = day("2026-01-01") + 4 * Int(start)
  proposal = Proposal { opens, closes: opens + length, travel_days }
  typed = "d{days.date_text(opens)}\r{days.date_text(proposal.closes)}\r\x05\x7f{travel_days}\r"
  var app = sample_app()
  free = free_copies(app, proposal)
  screen = frame_after(edit app, "{typed}{okafor}").text()
  expect app.filter.proposal == proposal and screen.contains(" {free.size} of 11 copies free")

  rows = screen.lines().filter(line => line.contains("/")).map(line => line.words().list())
  expect rows.map(words => words[..3].join(" ")) == free
  for label in free {
    page = frame_after(edit app, "\r").text()
    expect page.contains("› {label}") and page.contains(" Free ") and not page.contains("Not free")
    _ = frame_after(edit app, "s{down}")
  }
}

test "a copy that's still with its borrower isn't offered, however late it got there" {
  register = sample.gallery_with([
    ("works.csv", "late,Ann,Latecomer,,,2,30"),
    ("copies.csv", "late,1,2020-01-01,halden,halden\nlate,2,2026-12-01,halden,aare"),
    ("shipments.csv", "late,1,swift,halden,aare,2026-03-08,2026-03-12"),
    ("loans.csv", "late,1,aare,,2026-03-01,2026-03-10,4\nlate,2,aare,,2026-03-01,2026-10-10,4"),
  ])
  var app = App.new(register, day("2027-01-07"))
  offers = frame_after(edit app, "aann\r{next_fall}").text()
  expect offers.contains("0 of 2 copies free") and not offers.contains("Latecomer")
  expect frame_after(edit app, "u").text().count("Not returned") == 2
}

test "a copy that's kept at the exhibition's venue isn't offered, whoever signed for it" {
  organizer = each("corvid", "halden", "voss")  // a foundation, the gallery or the owner
  register = sample.gallery_with([
    ("works.csv", "tour,Ann,Tourist,,,2,30"),
    ("copies.csv", "tour,1,2020-01-01,voss,northgate\ntour,2,2020-01-01,voss,northgate"),
    ("loans.csv", "tour,1,{organizer},coast,2024-02-10,2024-06-30,4"),
    ("loans.csv", "tour,2,{organizer},coast,2024-02-10,2024-06-30,4"),
    ("shipments.csv", "tour,2,swift,northgate,voss,2027-08-10,2027-08-12"),
  ])
  var app = App.new(register, day("2027-01-07"))
  screen = frame_after(edit app, "aann\r{next_fall}u").text()
  expect screen.contains("0 of 2 copies free")
  expect screen.count("Not returned") == 1 and screen.count("Resting") == 1
}

test "a copy isn't offered before its records begin, and its page says when they do" {
  register = sample.gallery_with([("copies.csv", "birch,3,2029-01-01,halden,halden")])
  var app = App.new(register, day("2027-01-07"))
  offers = frame_after(edit app, "atomas\r{next_fall}").text()
  expect offers.contains("2 of 3 copies free") and not offers.contains("3/3")

  lines = frame_after(edit app, "u").text().lines().map(line => "{line.trim()}")
  expect lines.any(line => line.ends_with("Those dates"))
  expect lines.any(line => line.contains("3/3") and line.ends_with("No record yet"))
  page = small_screen_after(edit app, "{down}{down}\r")
  expect page.contains("Not free")
    and page.contains("No record yet: its records begin on 2029-01-01")
}

test "a copy can leave on the first day of its records, and no sooner" {
  expect shows("amei\rd2024-10-08\r2024-10-31\r\r", "2 of 2 copies free")
  expect shows("amei\rd2024-10-07\r2024-10-31\r\r", "0 of 2 copies free")
}

test "typing replaces what a field holds, Enter keeps it, and Backspace edits it" {
  first = "{okafor}d2027-09\r2027-11\r14\r"
  expect shows(first, "plus 14 days of travel") and shows(first, "6 of 11 copies free")
  second = "{first}d2028-03\r2028-05\r\r"
  expect shows(second, "Dates 2028-03-01 to 2028-05-31, plus 14 days")
  expect shows("{second}d\x7f4\r\r\r", "Dates 2028-04-01 to 2028-05-31, plus 14 days")
}

test "a mistake in the dates can be corrected, and changes nothing until then" {
  backward = "d2027-09\r2027-08\r\r"
  expect shows(backward, "It can't close before it opens.")
  expect shows("{backward}{escape}", "Dates Any")
  expect shows("{backward}\t\t\x7f9\r\r", "Dates 2027-09-01 to 2027-09-30")
}

test "dates that leave no time to travel get a warning" {
  expect shows("d2027-01-13\r2027-02\r\r", "would have had to leave on 2027-01-06")
  expect not shows("d2027-01-14\r2027-02\r\r", "would have had to leave")
}

test "a copy opens into parallel timelines, and a list of the same periods" {
  screen = screen_after("\r")
  expect screen.any(line => line.starts_with("Owner ┣") and line.contains("━┣Corvid Foundation━"))
  expect screen.any(line => line.starts_with("Custody ┣") and line.contains("»┣Margit Voss━"))
  expect screen.filter(line => line.get(4) == '-') == [
    "2020-03-02 2020-11-20 Owned Inés Okafor",
    "2020-03-02 2021-02-08 Held Halden Gallery",
    "2020-11-20 2024-04-15 Owned Margit Voss (private)",
    "2021-02-08 2021-02-10 In transit Swift Art Transit, to Margit Voss",
    "2021-02-10 2024-01-29 Held Margit Voss",
    "2024-01-29 2024-02-02 In transit Meridian Freight, to Northgate Museum",
    "2024-02-02 2024-07-02 Held Northgate Museum",
    "2024-02-10 2024-06-30 On loan Northgate Museum, for The Working Coast",
    "2024-04-15 onward Owned Corvid Foundation",
    "2024-07-02 2024-07-05 In transit Meridian Freight, to Corvid Foundation",
    "2024-07-05 onward Held Corvid Foundation",
    "2024-07-08 2024-10-05 Resting Northgate Museum, for The Working Coast",
  ]
}

test "selecting a sale shows where the copy was that day, and + zooms in on it" {
  keys = "\r{down.repeat(8)}"
  expect shows(keys, "▲ 2024-04-15")
  expect shows(keys, "Owner: Corvid Foundation Whereabouts: Northgate Museum")
  expect shows("{keys}+++", "┣Northgate Museum━") and not shows(keys, "┣Northgate Museum━")
  expect screen_after("{keys}++--") == screen_after(keys)
}

test "a copy's page says whether it's free, and if not, why" {
  expect shows("{next_fall}\r", "Free 2027-08-25 to 2028-03-06, with travel and rest")
  resting = "{next_fall}u{down.repeat(9)}\r"
  expect shows(resting, "Not free 2027-08-25 to 2028-06-04")
  expect shows(resting, "Resting 2027-07-12 to 2028-01-07 (Fotohaus Aare)")
  expect shows("{next_fall}u{down.repeat(5)}\r", "Not returned 2026-09-28 onward (Corvid")
}

test "going back returns to the same row" {
  var app = sample_app()
  frame = frame_after(edit app, "{down}{down}\r{down}{escape}")
  expect ui.highlighted_text(frame).contains("3/5")
}

test "an owner in a copy's history opens into their other works, and those open too" {
  voss = "\r{down}{down}\r"
  expect shows(voss, "Low Tide 1/5 › Margit Voss") and shows(voss, "Margit Voss Owns 3 copies")
  expect screen_after(voss)[5..10] == [
    "Inés Okafor Low Tide 2/5 Owns Northgate Museum",
    "Inés Okafor Salt Works 1/3 Owns Dockside Storage",
    "Tomas Lindqvist Birch Study IV 1/3 Owns, Has it Margit Voss",
    "Inés Okafor Low Tide 1/5 Owned, Had it Corvid Foundation",
    "",
  ]
  expect shows("{voss}{down}\r", "Margit Voss › Salt Works 1/3")
  expect screen_after("{voss}{down}\rs") == screen_after("")
}

test "a loan opens into the exhibition's other works" {
  keys = "\r{down.repeat(7)}\r"
  expect shows(keys, "The Working Coast 2 copies") and shows(keys, "Salt Works 2/3 Loan")
}

test "a shipper opens into what it has carried" {
  keys = "\r{down.repeat(5)}\r"
  expect shows(keys, "Night Ferry 2/3 Has it") and shows(keys, "Low Tide 1/5 Had it")
}

test "every owner and exhibition can be reached from the search" {
  expect shows("o", "5 owners") and shows("o", "Margit Voss Private 3")
  expect shows("o\r", "Night Ferry 1/3 Borrower, Has it")
  expect shows("e", "6 exhibitions") and shows("e\r", "Stairwell, Osaka 2/2 Promise")
}

test "a sale that's still to come isn't shown as done" {
  var app = App.new(sample.gallery(), day("2024-04-14"))
  screen = frame_after(edit app, "o\r").text()
  expect screen.contains("Owns 0 copies") and screen.contains("Will own, Will have it")
}

test "p shows the history, and saves it only after Enter" {
  expect shows("p", "2020-11-20 to 2024-04-15 Private collection")
  expect screen_after("p{escape}") == screen_after("") and Fs.files.is_empty()
  expect shows("p\r", "The history is in histories/ines-okafor-low-tide-1.txt")
  saved = Fs.files["histories/ines-okafor-low-tide-1.txt"]
  expect saved.contains("Private collection") and not saved.contains("Voss")
}

test "the copy that prints is the one that's open or selected" {
  expect shows("{down}\r{down}p", "Number 2 from an edition of 5")
  expect shows("e\rp", "Number 3 from an edition of 5")
  expect screen_after("op") == screen_after("o")
}

test "printing never replaces a file" {
  Fs.files["histories/ines-okafor-low-tide-1.txt"] = copy "as it was sent".bytes
  expect shows("p\r\rp\r", "histories/ines-okafor-low-tide-1-v3.txt")
  expect Fs.files["histories/ines-okafor-low-tide-1.txt"] == "as it was sent"
}

test "a history that can't be saved says so" {
  Fs.free_bytes = 0
  expect shows("p\r", "Not printed") and Fs.files.is_empty()
}

test "a history that would name a private owner says so, and isn't saved" {
  register = sample.gallery_with([("parties.csv", "person,Corvid,yes,no")])
  var app = App.new(register, day("2027-01-07"))
  expect frame_after(edit app, "p").text().contains("Corvid has asked for privacy")
  _ = frame_after(edit app, "\r")
  expect app.dialog is none and Fs.files.is_empty()
}

// Opens a copy's page, in a sample whose texts have been changed.
fn app_at(label: Str, changes: [(Str, Str)]) -> App {
  var app = App.new(sample.gallery_renaming(changes), day("2027-01-07"))
  app.open(:piece(sample.find(app.register, label)))
  app
}

fn small_screen_after(edit app: App, keys: Str) -> Text {
  frame_after(edit app, keys, (80, 24)).text()
}

test "a history with part of a private owner's name gets a warning, and only y saves it" {
  var app = app_at("Low Tide 1/5", [
    ("Margit Voss", "Zoe and Adam Hart"),
    ("Corvid Foundation", "Estate of Zoe Hart"),
  ])
  warning = small_screen_after(edit app, "p\r")
  expect Fs.files.is_empty()
  expect warning.contains("Private owner  Zoe and Adam Hart ")
  expect warning.contains("Parts found    Zoe, Hart ") and not warning.contains("more private")
  expect warning.contains("y print as it stands  Enter saves nothing  Esc cancel")
  _ = small_screen_after(edit app, "{escape}y")
  expect app.dialog is none and Fs.files.is_empty()

  expect small_screen_after(edit app, "py").contains("The history is in")
  expect Fs.files["histories/ines-okafor-low-tide-1.txt"] == """
    Inés Okafor
    Low Tide, 2019
    Gelatin silver print
    Number 1 from an edition of 5

    Ownership history, as of 2027-01-07
      2020-03-02 to 2020-11-20  Inés Okafor
      2020-11-20 to 2024-04-15  Private collection
      2024-04-15 to present     Estate of Zoe Hart

    """
  expect small_screen_after(edit app, "\rp\r") == warning and Fs.files.size == 1
}

test "a title gets a warning only for the copies that the private owner has owned" {
  var hers = app_at("Mrs. Voss at Home 1/3", [("Salt Works", "Mrs. Voss at Home")])
  warning = small_screen_after(edit hers, "p\r")
  expect Fs.files.is_empty() and warning.contains("Parts found    Voss ")

  var other = app_at("Mrs. Voss at Home 3/3", [("Salt Works", "Mrs. Voss at Home")])
  expect not small_screen_after(edit other, "py").contains("Warning") and Fs.files.is_empty()
  expect small_screen_after(edit other, "\r").contains("The history is in") and Fs.files.size == 1
}

test "a word such as Foundation gets no warning" {
  var app = app_at("Low Tide 1/5", [("Margit Voss", "The Voss Foundation")])
  preview = small_screen_after(edit app, "p")
  expect preview.contains("Corvid Foundation") and not preview.contains("Warning")
}

test "y doesn't save a history that's refused" {
  var app = app_at("Low Tide 1/5", [("Corvid Foundation", "Estate of Margit Voss")])
  expect small_screen_after(edit app, "py").contains("Margit Voss has asked for privacy")
  _ = small_screen_after(edit app, "\ry")
  expect app.dialog is none and Fs.files.is_empty()
}

test "the whole warning stays in view at 80 by 24, however long the history and the name are" {
  count = each(1, 40, 1000)
  parts = List.filled_by(count, at => "Hart{at}").join(" ")
  register = sample.gallery_with([
    ("parties.csv", "late,Ann Heir,yes,no\nearly,Zoe {parts},yes,no\nheir,Heir Voss {parts},no,no"),
    ("sales.csv", "tide,4,2025-01-01,okafor,early\ntide,4,2025-01-01,early,okafor\n".repeat(20)),
    ("sales.csv", "tide,4,2026-01-01,okafor,late\ntide,4,2026-01-01,late,voss"),
    ("sales.csv", "tide,4,2026-01-01,voss,heir"),
  ])
  var app = App.new(register, day("2027-01-07"))
  app.open(:piece(sample.find(register, "Low Tide 4/5")))
  top = small_screen_after(edit app, "p")
  bottom = small_screen_after(edit app, down.repeat(60))
  expect top.contains("Low Tide, 2019") and not bottom.contains("Low Tide, 2019")
  for screen in [top, bottom] {
    expect screen.contains("Private owner  Zoe Hart0") and screen.contains("Parts found    Hart0")
    expect count == 1000 or screen.count("Hart{count - 1} ") >= 2
    expect screen.contains("2 more private owners") and screen.contains("y print as it stands")
  }
}

// A word as a private party's name has it, and as other text does.
table Word | private: Str | public: Str    | is_telling: Bool {
  zoe      | "Zoë"        | "ZOE"          | true
  hart     | "Hart"       | "hart's"       | true
  li       | "Li"         | "Lí"           | true
  light    | "Light"      | "light"        | true
  harada   | "ハラダ"     | "ハラダの肖像" | true
  initial  | "K."         | "K"            | false
  title    | "Mrs."       | "Mrs"          | false
  common   | "TRUST"      | "Trust"        | false
}

// Without its number, a name may be found whole, and stop the history.
data DrawnParty { words: List<Word>, is_numbered: Bool, is_private: Bool }

data DrawnCopy {
  parties: List<DrawnParty>,
  owners: List<Int>,  // on days 0 to 3
  today: Int,
  artist: Word,
  caption: List<Word>,
}

fn any_word(edit rng: random.Rng) -> Word { Word.all[rng.below(Word.all.size)] }

// A generated DrawnCopy would lean toward one public owner, so this draws evenly.
fn DrawnCopy.new(seed: Int) -> DrawnCopy {
  var rng = random.new(seed)
  DrawnCopy {
    parties: List.filled_by(4, _ => DrawnParty {
      words: List.filled_by(2, _ => any_word(edit rng)),
      is_numbered: rng.below(4) > 0,
      is_private: rng.below(2) > 0,
    }),
    owners: List.filled_by(4, _ => rng.below(4)),
    today: rng.below(4),
    artist: any_word(edit rng),
    caption: List.filled_by(3, _ => any_word(edit rng)),
  }
}

fn DrawnCopy.register(self) -> Register {
  parties = List.filled_by(4, at => {
    party = @parties[at]
    words = party.words.map(word => if party.is_private { word.private } else { word.public })
    name = words.join(" ") + if party.is_numbered { " 10{at}" } else { "" }
    Party { name, is_private: party.is_private, is_gallery: false }
  })

  work = Work {
    id: "drawn",
    artist: @artist.public,
    title: @caption[0].public,
    year: @caption[1].public,
    medium: @caption[2].public,
    edition_size: 1,
    rest_days: 0,
  }

  owners = @owners.map(at => PartyId(at))
  var piece = Piece.new(WorkId(0), 1, 0, owners[0], holder: PartyId(0))
  for at in 1..4 {
    piece.sell(Sale { day: at, seller: owners[at - 1], buyer: owners[at] })
  }

  Register { parties, works: [work], pieces: [piece] }
}

// Returns each private owner whom the history could give away, in order, and the words that would.
fn DrawnCopy.given_away(self) -> List<(Int, List<Word>)> {
  owners = Set.of(@owners[..@today + 1]).keys()
  var printed = Set.of(@caption), found = List<(Int, List<Word>)>()
  for at in owners {
    if not @parties[at].is_private { printed.extend(@parties[at].words) }
  }

  for at in owners {
    words = Set.of(@parties[at].words).keys().filter(word => word.is_telling and printed.has(word))
    if @parties[at].is_private and not words.is_empty() { found.push((at, words)) }
  }

  found
}

table Answer | keys: Str {
  enter      | "\r"
  yes        | "y"
  no         | "n"
  pasted     | "\x1b[200~y\r\x1b[201~"
  cancel     | "\x1b"
}

test "whoever owned a copy, only y saves it at a warning, and only Enter with none" (seed: Int) {
  drawn = DrawnCopy(seed)
  var app = App.new(drawn.register(), drawn.today), is_refused = false
  _ = printouts.ownership_history(app.register, app.register.pieces[0], app.today) catch _ {
    is_refused = true
  }

  given_away = drawn.given_away()
  consent: Answer = if given_away.is_empty() { :enter } else { :yes }
  for answer in Answer.all {
    preview = small_screen_after(edit app, "{escape}p")
    if not is_refused and given_away.first() is some((owner, words)) {
      expect preview.contains("Private owner  {app.register.parties[owner].name}  ")
      expect preview.contains("Parts found    {words.map(word => word.private).join(", ")}  ")
      expect preview.contains(" {given_away.size - 1} more private") == (given_away.size > 1)
    } else {
      expect not preview.contains("Warning")
    }

    saved = Fs.files.size
    _ = small_screen_after(edit app, answer.keys)
    expect Fs.files.size - saved == if answer == consent and not is_refused { 1 } else { 0 }
  }
}

test "a gallery with no records can be browsed" {
  var app = App.new(Register {}, day("2027-01-07"))
  frame = frame_after(edit app, "\rpa\r{next_fall}uo\rse\rs")
  expect frame.text().contains("0 of 0 copies free") and frame.text().contains("Nothing to list.")
}

test "no keys, on a screen of any size, print a private name" (
  choices: [u8; 24],
  columns: u8,
  lines: u8,
) {
  var app = sample_app(), session = ui.Session.new((Int(columns), Int(lines % 50)))
  session.send_keys(next_fall)
  _ = render(edit session, edit app)
  for choice in choices {
    events = session.active_events()
    session.send_event(events[choice % events.size])
    _ = render(edit session, edit app)
  }

  expect Fs.files.all(
    (name, contents) => not name.contains("voss") and not contents.contains("Voss")
  )
}

test "the title bar is one unbroken band" {
  var app = sample_app()
  expect frame_after(edit app, "").runs()[0].all(run => run.style.reverse)
}

test "the help lists a page's own keys first, and then those that it shares" {
  var app = sample_app()
  search = small_screen_after(edit app, "{okafor}{next_fall}")
  expect search.lines().last_items(2).map(line => line.trim()) == [
    "a artist  d dates  u unavailable  c clear  o owners  e exhibitions  enter open",
    "space mark  r reserve  v reservations  p print  q quit",
  ]
  expect small_screen_after(edit app, "\r+").lines().last()?.trim()
    == "+ zoom in  - zoom out  enter open  p print  escape back  s search  q quit"
}

test "a private owner's page says that she has asked for privacy, and another's doesn't" {
  var app = sample_app()
  hers = small_screen_after(edit app, "\r{down}{down}\r")
  expect hers.contains("› Margit Voss") and hers.contains("Has asked not to be named in print.")
  expect not small_screen_after(edit app, "so\r").contains("Has asked")
}
