import random
import ./availability { Proposal }
import ./catalog { Party, PartyId, Work, WorkId }
import ./desk {
  Desk, add_record, after_restart, disk_with_sample, down, escape, next_fall, okafor, rename, wide,
  wide_screen,
}
import ./fixtures { day }
import ./piece { Piece, Sale }
import ./printouts
import ./register { Register }
import ./sample

with Fs, Disk, FileInfo, FileControl = disk_with_sample()

test "the list shows who owns each copy, and where it is" {
  screen = wide_screen("").lines()
  expect screen.has("Inés Okafor Low Tide 2/5 Margit Voss Northgate Museum")
  expect screen.any(line => line.contains("Night Ferry 2/3 Daniel Adeyemi In transit to Daniel"))
}

test "an artist is chosen by typing or with the arrows" {
  expect wide_screen(okafor).contains("11 copies") and not wide_screen(okafor).contains("Stairwell")
  expect wide_screen("a{down}{down}\r").contains("Artist Mei Harada 2 copies")
  expect wide_screen("{okafor}a\r").contains("Artist All 15 copies")
  expect wide_screen("aq\r").contains("Artist Tomas Lindqvist 2 copies")
  expect wide_screen("azz\r{escape}").contains("Artist All 15 copies")
}

test "dates narrow the list to the free copies, and u shows why the others aren't" {
  keys = "{okafor}{next_fall}"
  expect wide_screen(keys).contains("6 of 11 copies free")
  expect wide_screen(keys).contains("Salt Works 1/3")
    and not wide_screen(keys).contains("Salt Works 2/3")
  expect wide_screen("{keys}u").contains("Salt Works 2/3 Inés Okafor Halden Gallery Resting")
  expect wide_screen("{keys}u").contains("Salt Works 3/3 Inés Okafor Halden Gallery Free")
  expect wide_screen("{keys}c").contains("Artist All 15 copies")
}

// Each of Okafor's copies that's free, as its row begins.
fn free_copies(app: App, proposal: Proposal) -> List<Text> {
  app.register.pieces
    .filter(piece => app.register.work(piece.work).artist == "Inés Okafor")
    .filter(piece => app.register.obstacle(piece, proposal, app.today) is none)
    .map(piece => app.register.label(piece))
}

test "for any dates, the screen lists and counts just the free copies, and each opens as free" (
  start: u8,
  length: u8,
  travel_days: u8,
) {
  opens = day("2026-01-01") + 4 * Int(start)
  proposal = Proposal { opens, closes: opens + length, travel_days }
  typed = "d{days.date_text(opens)}\r{days.date_text(proposal.closes)}\r\x05\x7f{travel_days}\r"
  var desk = Desk(size: wide)
  free = free_copies(desk.app, proposal)
  screen = desk.press("{typed}{okafor}")
  expect desk.app.filter.proposal == proposal and screen.contains(" {free.size} of 11 copies free")

  rows = screen.lines().filter(line => line.contains("/")).map(line => line.words().list())
  expect rows.map(words => words[..3].join(" ")) == free
  for label in free {
    page = desk.press("\r")
    expect page.contains("› {label}") and page.contains("\nFree ") and not page.contains("Not free")
    _ = desk.press("s{down}")
  }
}

test "a copy that's still with its borrower isn't offered, however late it got there" {
  add_record("works.csv", "late,Ann,Latecomer,,,2,30")
  add_record("copies.csv", "late,1,2020-01-01,halden,halden\nlate,2,2026-12-01,halden,aare")
  add_record("shipments.csv", "late,1,swift,halden,aare,2026-03-08,2026-03-12")
  add_record(
    "loans.csv",
    "late,1,aare,,2026-03-01,2026-03-10,4\nlate,2,aare,,2026-03-01,2026-10-10,4",
  )
  var desk = Desk(size: wide)
  offers = desk.press("aann\r{next_fall}")
  expect offers.contains("0 of 2 copies free") and not offers.contains("Latecomer")
  expect desk.press("u").count("Not returned") == 2
}

test "a copy that's kept at the exhibition's venue isn't offered, whoever signed for it" {
  organizer = each("corvid", "halden", "voss")  // a foundation, the gallery or the owner
  add_record("works.csv", "tour,Ann,Tourist,,,2,30")
  add_record("copies.csv", "tour,1,2020-01-01,voss,northgate\ntour,2,2020-01-01,voss,northgate")
  add_record("loans.csv", "tour,1,{organizer},coast,2024-02-10,2024-06-30,4")
  add_record("loans.csv", "tour,2,{organizer},coast,2024-02-10,2024-06-30,4")
  add_record("shipments.csv", "tour,2,swift,northgate,voss,2027-08-10,2027-08-12")
  var desk = Desk(size: wide)
  screen = desk.press("aann\r{next_fall}u")
  expect screen.contains("0 of 2 copies free")
  expect screen.count("Not returned") == 1 and screen.count("Resting") == 1
}

test "a copy isn't offered before its records begin, and its page says when they do" {
  add_record("copies.csv", "birch,3,2029-01-01,halden,halden")
  var desk = Desk(size: wide)
  offers = desk.press("atomas\r{next_fall}")
  expect offers.contains("2 of 3 copies free") and not offers.contains("3/3")

  lines = desk.press("u").lines()
  expect lines.any(line => line.ends_with("Those dates"))
  expect lines.any(line => line.contains("3/3") and line.ends_with("No record yet"))
  page = after_restart("atomas\r{next_fall}u{down}{down}\r")
  expect page.contains("Not free")
    and page.contains("No record yet: its records begin on 2029-01-01")
}

test "a copy can leave on the first day of its records, and no sooner" {
  expect wide_screen("amei\rd2024-10-08\r2024-10-31\r\r").contains("2 of 2 copies free")
  expect wide_screen("amei\rd2024-10-07\r2024-10-31\r\r").contains("0 of 2 copies free")
}

test "typing replaces what a field holds, Enter keeps it, and Backspace edits it" {
  first = "{okafor}d2027-09\r2027-11\r14\r"
  expect wide_screen(first).contains("plus 14 days of travel")
    and wide_screen(first).contains("6 of 11 copies free")
  second = "{first}d2028-03\r2028-05\r\r"
  expect wide_screen(second).contains("Dates 2028-03-01 to 2028-05-31, plus 14 days")
  expect wide_screen("{second}d\x7f4\r\r\r")
    .contains("Dates 2028-04-01 to 2028-05-31, plus 14 days")
}

test "a mistake in the dates can be corrected, and changes nothing until then" {
  backward = "d2027-09\r2027-08\r\r"
  expect wide_screen(backward).contains("It can't close before it opens.")
  expect wide_screen("{backward}{escape}").contains("Dates Any")
  expect wide_screen("{backward}\t\t\x7f9\r\r").contains("Dates 2027-09-01 to 2027-09-30")
}

test "dates that leave no time to travel get a warning" {
  expect wide_screen("d2027-01-13\r2027-02\r\r").contains("would have had to leave on 2027-01-06")
  expect not wide_screen("d2027-01-14\r2027-02\r\r").contains("would have had to leave")
}

test "a copy opens into parallel timelines, and a list of the same periods" {
  screen = wide_screen("\r").lines()
  expect screen.any(line => line.starts_with("Owner ┣") and line.contains("━┣Corvid Foundation━"))
  expect screen.any(line => line.starts_with("Custody ┣") and line.contains("»┣Margit Voss━"))
  expect screen.filter(line => line.get(4) == '-') == [
    "2020-03-02 2020-11-20 Owned Inés Okafor",
    "2020-03-02 2021-02-08 Held Halden Gallery",
    "2020-11-20 2024-04-15 Owned Margit Voss (private)",
    "2021-02-08 2021-02-10 In transit Swift Art Transit, to Margit Voss",
    "2021-02-10 2024-01-29 Held Margit Voss",
    "2024-01-29 2024-02-02 In transit Meridian Freight, to Northgate Museum",
    "2024-02-02 2024-07-02 Held Northgate Museum",
    "2024-02-10 2024-06-30 On loan Northgate Museum, for The Working Coast",
    "2024-04-15 onward Owned Corvid Foundation",
    "2024-07-02 2024-07-05 In transit Meridian Freight, to Corvid Foundation",
    "2024-07-05 onward Held Corvid Foundation",
    "2024-07-08 2024-10-05 Resting Northgate Museum, for The Working Coast",
  ]
}

test "selecting a sale shows where the copy was that day, and + zooms in on it" {
  keys = "\r{down.repeat(8)}"
  expect wide_screen(keys).contains("▲ 2024-04-15")
  expect wide_screen(keys).contains("Owner: Corvid Foundation Whereabouts: Northgate Museum")
  expect wide_screen("{keys}+++").contains("┣Northgate Museum━")
    and not wide_screen(keys).contains("┣Northgate Museum━")
  expect wide_screen("{keys}++--") == wide_screen(keys)
}

test "a copy's page says whether it's free, and if not, why" {
  expect wide_screen("{next_fall}\r")
    .contains("Free 2027-08-25 to 2028-03-06, with travel and rest")
  resting = "{next_fall}u{down.repeat(9)}\r"
  expect wide_screen(resting).contains("Not free 2027-08-25 to 2028-06-04")
  expect wide_screen(resting).contains("Resting 2027-07-12 to 2028-01-07 (Fotohaus Aare)")
  expect wide_screen("{next_fall}u{down.repeat(5)}\r")
    .contains("Not returned 2026-09-28 onward (Corvid")
}

test "going back returns to the same row" {
  var desk = Desk(size: wide)
  _ = desk.press("{down}{down}\r{down}{escape}")
  expect ui.highlighted_text(desk.frame).contains("3/5")
}

test "an owner in a copy's history opens into their other works, and those open too" {
  voss = "\r{down}{down}\r"
  expect wide_screen(voss).contains("Low Tide 1/5 › Margit Voss")
    and wide_screen(voss).contains("Margit Voss Owns 3 copies")
  expect wide_screen(voss).lines()[5..10] == [
    "Inés Okafor Low Tide 2/5 Owns Northgate Museum",
    "Inés Okafor Salt Works 1/3 Owns Dockside Storage",
    "Tomas Lindqvist Birch Study IV 1/3 Owns, Has it Margit Voss",
    "Inés Okafor Low Tide 1/5 Owned, Had it Corvid Foundation",
    "",
  ]
  expect wide_screen("{voss}{down}\r").contains("Margit Voss › Salt Works 1/3")
  expect wide_screen("{voss}{down}\rs") == wide_screen("")
}

test "a loan opens into the exhibition's other works" {
  keys = "\r{down.repeat(7)}\r"
  expect wide_screen(keys).contains("The Working Coast 2 copies")
    and wide_screen(keys).contains("Salt Works 2/3 Loan")
}

test "a shipper opens into what it has carried" {
  keys = "\r{down.repeat(5)}\r"
  expect wide_screen(keys).contains("Night Ferry 2/3 Has it")
    and wide_screen(keys).contains("Low Tide 1/5 Had it")
}

test "every owner and exhibition can be reached from the search" {
  expect wide_screen("o").contains("5 owners")
    and wide_screen("o").contains("Margit Voss Private 3")
  expect wide_screen("o\r").contains("Night Ferry 1/3 Borrower, Has it")
  expect wide_screen("e").contains("6 exhibitions")
    and wide_screen("e\r").contains("Stairwell, Osaka 2/2 Promise")
}

test "a sale that's still to come isn't shown as done" {
  var desk = Desk("2024-04-14", size: wide)
  screen = desk.press("o\r")
  expect screen.contains("Owns 0 copies") and screen.contains("Will own, Will have it")
}

test "p shows the history, and saves it only after Enter" {
  expect wide_screen("p").contains("2020-11-20 to 2024-04-15 Private collection")
  expect wide_screen("p{escape}") == wide_screen("") and Fs.files.size == 8
  expect wide_screen("p\r").contains("The history is in histories/ines-okafor-low-tide-1.txt")
  saved = Fs.files["histories/ines-okafor-low-tide-1.txt"]
  expect saved.contains("Private collection") and not saved.contains("Voss")
}

test "the copy that prints is the one that's open or selected" {
  expect wide_screen("{down}\r{down}p").contains("Number 2 from an edition of 5")
  expect wide_screen("e\rp").contains("Number 3 from an edition of 5")
  expect wide_screen("op") == wide_screen("o")
}

test "printing never replaces a file" {
  Fs.files["histories/ines-okafor-low-tide-1.txt"] = copy "as it was sent".bytes
  expect wide_screen("p\r\rp\r").contains("histories/ines-okafor-low-tide-1-v3.txt")
  expect Fs.files["histories/ines-okafor-low-tide-1.txt"] == "as it was sent"
}

test "a history that can't be saved says so" {
  Fs.free_bytes = 0
  expect wide_screen("p\r").contains("Not printed") and Fs.files.size == 8
}

test "a history that would name a private owner says so, and isn't saved" {
  add_record("parties.csv", "person,Corvid,yes,no")
  var desk = Desk(size: wide)
  expect desk.press("p").contains("Corvid has asked for privacy")
  _ = desk.press("\r")
  expect desk.app.dialog is none and Fs.files.size == 8
}

test "a history with part of a private owner's name gets a warning, and only y saves it" {
  rename("parties.csv", "Margit Voss", "Zoe and Adam Hart")
  rename("parties.csv", "Corvid Foundation", "Estate of Zoe Hart")
  var desk = Desk()
  _ = desk.preview_history("Low Tide 1/5")
  _ = desk.press("\r")
  warning = desk.frame.text()
  expect Fs.files.size == 8
  expect warning.contains("Private owner  Zoe and Adam Hart ")
  expect warning.contains("Parts found    Zoe, Hart ") and not warning.contains("more private")
  expect warning.contains("y print as it stands  Enter saves nothing  Esc cancel")
  _ = desk.press("{escape}y")
  expect desk.app.dialog is none and Fs.files.size == 8

  expect desk.press("py").contains("The history is in")
  expect Fs.files["histories/ines-okafor-low-tide-1.txt"] == """
    Inés Okafor
    Low Tide, 2019
    Gelatin silver print
    Number 1 from an edition of 5

    Ownership history, as of 2027-01-07
      2020-03-02 to 2020-11-20  Inés Okafor
      2020-11-20 to 2024-04-15  Private collection
      2024-04-15 to present     Estate of Zoe Hart

    """
  _ = desk.press("\rp\r")
  expect desk.frame.text() == warning and Fs.files.size == 9
}

test "a title gets a warning only for the copies that the private owner has owned" {
  rename("works.csv", "Salt Works", "Mrs. Voss at Home")
  var hers = Desk(), other = Desk()
  _ = hers.preview_history("Mrs. Voss at Home 1/3")
  expect hers.press("\r").contains("Parts found Voss │") and Fs.files.size == 8

  _ = other.preview_history("Mrs. Voss at Home 3/3")
  expect not other.press("y").contains("Warning") and Fs.files.size == 8
  expect other.press("\r").contains("The history is in") and Fs.files.size == 9
}

test "a word such as Foundation gets no warning" {
  rename("parties.csv", "Margit Voss", "The Voss Foundation")
  var desk = Desk()
  preview = desk.preview_history("Low Tide 1/5")
  expect preview.contains("Corvid Foundation") and not preview.contains("Warning")
}

test "y doesn't save a history that's refused" {
  rename("parties.csv", "Corvid Foundation", "Estate of Margit Voss")
  var desk = Desk()
  _ = desk.preview_history("Low Tide 1/5")
  expect desk.press("y").contains("Margit Voss has asked for privacy")
  _ = desk.press("\ry")
  expect desk.app.dialog is none and Fs.files.size == 8
}

test "the whole warning stays in view at 80 by 24, however long the history and the name are" {
  count = each(1, 40, 1000)
  parts = List.filled_by(count, at => "Hart{at}").join(" ")
  add_record(
    "parties.csv",
    "late,Ann Heir,yes,no\nearly,Zoe {parts},yes,no\nheir,Heir Voss {parts},no,no",
  )
  add_record(
    "sales.csv",
    "tide,4,2025-01-01,okafor,early\ntide,4,2025-01-01,early,okafor\n".repeat(20),
  )
  add_record("sales.csv", "tide,4,2026-01-01,okafor,late\ntide,4,2026-01-01,late,voss")
  add_record("sales.csv", "tide,4,2026-01-01,voss,heir")
  var desk = Desk()
  top = desk.preview_history("Low Tide 4/5")
  bottom = desk.press(down.repeat(60))
  expect top.contains("Low Tide, 2019") and not bottom.contains("Low Tide, 2019")
  for screen in [top, bottom] {
    expect screen.contains("Private owner Zoe Hart0") and screen.contains("Parts found Hart0")
    expect count == 1000 or screen.count("Hart{count - 1} ") >= 2
    expect screen.contains("2 more private owners") and screen.contains("y print as it stands")
  }
}

// A word as a private party's name has it, and as other text does.
table Word | private: Str | public: Str    | is_telling: Bool {
  zoe      | "Zoë"        | "ZOE"          | true
  hart     | "Hart"       | "hart's"       | true
  li       | "Li"         | "Lí"           | true
  light    | "Light"      | "light"        | true
  harada   | "ハラダ"     | "ハラダの肖像" | true
  initial  | "K."         | "K"            | false
  title    | "Mrs."       | "Mrs"          | false
  common   | "TRUST"      | "Trust"        | false
}

// Without its number, a name may be found whole, and stop the history.
data DrawnParty { words: List<Word>, is_numbered: Bool, is_private: Bool }

data DrawnCopy {
  parties: List<DrawnParty>,
  owners: List<Int>,  // on days 0 to 3
  today: Int,
  artist: Word,
  caption: List<Word>,
}

fn any_word(edit rng: random.Rng) -> Word { Word.all[rng.below(Word.all.size)] }

// A generated DrawnCopy would lean toward one public owner, so this draws evenly.
fn DrawnCopy.new(seed: Int) -> DrawnCopy {
  var rng = random.new(seed)
  DrawnCopy {
    parties: List.filled_by(4, _ => DrawnParty {
      words: List.filled_by(2, _ => any_word(edit rng)),
      is_numbered: rng.below(4) > 0,
      is_private: rng.below(2) > 0,
    }),
    owners: List.filled_by(4, _ => rng.below(4)),
    today: rng.below(4),
    artist: any_word(edit rng),
    caption: List.filled_by(3, _ => any_word(edit rng)),
  }
}

fn DrawnCopy.register(self) -> Register {
  parties = List.filled_by(4, at => {
    party = @parties[at]
    words = party.words.map(word => if party.is_private { word.private } else { word.public })
    name = words.join(" ") + if party.is_numbered { " 10{at}" } else { "" }
    Party { name, is_private: party.is_private, is_gallery: false }
  })

  work = Work {
    id: "drawn",
    artist: @artist.public,
    title: @caption[0].public,
    year: @caption[1].public,
    medium: @caption[2].public,
    edition_size: 1,
    rest_days: 0,
  }

  owners = @owners.map(at => PartyId(at))
  var piece = Piece.new(WorkId(0), 1, 0, owners[0], holder: PartyId(0))
  for at in 1..4 {
    piece.sell(Sale { day: at, seller: owners[at - 1], buyer: owners[at] })
  }

  Register { parties, works: [work], pieces: [piece] }
}

// Returns each private owner whom the history could give away, in order, and the words that would.
fn DrawnCopy.given_away(self) -> List<(Int, List<Word>)> {
  owners = Set.of(@owners[..@today + 1]).keys()
  var printed = Set.of(@caption), found = List<(Int, List<Word>)>()
  for at in owners {
    if not @parties[at].is_private { printed.extend(@parties[at].words) }
  }

  for at in owners {
    words = Set.of(@parties[at].words).keys().filter(word => word.is_telling and printed.has(word))
    if @parties[at].is_private and not words.is_empty() { found.push((at, words)) }
  }

  found
}

table Answer | keys: Str {
  enter      | "\r"
  yes        | "y"
  no         | "n"
  pasted     | "\x1b[200~y\r\x1b[201~"
  cancel     | "\x1b"
}

test "whoever owned a copy, only y saves it at a warning, and only Enter with none" (seed: Int) {
  drawn = DrawnCopy(seed)
  var desk = Desk.with_register(drawn.register(), drawn.today), is_refused = false
  _ = printouts.ownership_history(
    desk.app.register,
    desk.app.register.pieces[0],
    desk.app.today,
  ) catch _ {
    is_refused = true
  }

  given_away = drawn.given_away()
  consent: Answer = if given_away.is_empty() { :enter } else { :yes }
  for answer in Answer.all {
    preview = desk.press("{escape}p")
    if not is_refused and given_away.first() is some((owner, words)) {
      expect preview.contains("Private owner {desk.app.register.parties[owner].name} │")
      expect preview.contains("Parts found {words.map(word => word.private).join(", ")} │")
      expect preview.contains(" {given_away.size - 1} more private") == (given_away.size > 1)
    } else {
      expect not preview.contains("Warning")
    }

    saved = Fs.files.size
    _ = desk.press(answer.keys)
    expect Fs.files.size - saved == if answer == consent and not is_refused { 1 } else { 0 }
  }
}

test "a gallery with no records can be browsed" {
  for _, edit contents in Fs.files { contents.truncate(contents.find_or_end('\n')) }
  screen = wide_screen("\rpa\r{next_fall}uo\rse\rs")
  expect screen.contains("0 of 0 copies free") and screen.contains("Nothing to list.")
}

test "no keys, on a screen of any size, print a private name" (
  choices: [u8; 24],
  columns: u8,
  lines: u8,
) {
  var desk = Desk(size: (Int(columns), Int(lines % 50)))
  _ = desk.press(next_fall)
  for choice in choices { desk.press_any(choice) }

  for (name, _) in sample.files { _ = Fs.files.swap_remove("records/{name}") }
  expect Fs.files.all(
    (name, contents) => not name.contains("voss") and not contents.contains("Voss")
  )
}

test "the title bar is one unbroken band" {
  var desk = Desk(size: wide)
  _ = desk.press("")
  expect desk.frame.runs()[0].all(run => run.style.reverse)
}

test "the help lists a page's own keys first, and then those that it shares" {
  var desk = Desk()
  _ = desk.press("{okafor}{next_fall}")
  expect desk.frame.text().lines().last_items(2).map(line => line.trim()) == [
    "a artist  d dates  u unavailable  c clear  o owners  e exhibitions  enter open",
    "space mark  r reserve  v reservations  p print  q quit",
  ]
  _ = desk.press("\r+")
  expect desk.frame.text().lines().last()?.trim()
    == "+ zoom in  - zoom out  enter open  p print  escape back  s search  q quit"
}

test "a private owner's page says that she has asked for privacy, and another's doesn't" {
  var desk = Desk()
  hers = desk.press("\r{down}{down}\r")
  expect hers.contains("› Margit Voss") and hers.contains("Has asked not to be named in print.")
  expect not desk.press("so\r").contains("Has asked")
}
