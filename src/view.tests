import ./availability { Proposal }
import ./desk {
  Desk, add_record, after_restart, disk_with_sample, down, escape, next_fall, okafor, wide,
  wide_screen,
}
import ./fixtures { day }

with Fs, Disk, FileInfo, FileControl = disk_with_sample()

test "the list shows who owns each copy, and where it is" {
  screen = wide_screen("").lines()
  expect screen.has("Inés Okafor Low Tide 2/5 Margit Voss Northgate Museum")
  expect screen.any(line => line.contains("Night Ferry 2/3 Daniel Adeyemi In transit to Daniel"))
}

test "an artist is chosen by typing or with the arrows" {
  expect wide_screen(okafor).contains("11 copies") and not wide_screen(okafor).contains("Stairwell")
  expect wide_screen("a{down}{down}\r").contains("Artist Mei Harada 2 copies")
  expect wide_screen("{okafor}a\r").contains("Artist All 15 copies")
  expect wide_screen("aq\r").contains("Artist Tomas Lindqvist 2 copies")
  expect wide_screen("azz\r{escape}").contains("Artist All 15 copies")
}

test "dates narrow the list to the free copies, and u shows why the others aren't" {
  keys = "{okafor}{next_fall}"
  expect wide_screen(keys).contains("6 of 11 copies free")
  expect wide_screen(keys).contains("Salt Works 1/3")
    and not wide_screen(keys).contains("Salt Works 2/3")
  expect wide_screen("{keys}u").contains("Salt Works 2/3 Inés Okafor Halden Gallery Resting")
  expect wide_screen("{keys}u").contains("Salt Works 3/3 Inés Okafor Halden Gallery Free")
  expect wide_screen("{keys}c").contains("Artist All 15 copies")
}

// Each of Okafor's copies that's free, as its row begins.
fn free_copies(app: App, proposal: Proposal) -> List<Text> {
  app.register.pieces
    .filter(piece => app.register.work(piece.work).artist == "Inés Okafor")
    .filter(piece => app.register.obstacle(piece, proposal, app.today) is none)
    .map(piece => app.register.label(piece))
}

test "for any dates, the screen lists and counts just the free copies, and each opens as free" (
  start: u8,
  length: u8,
  travel_days: u8,
) {
  opens = day("2026-01-01") + 4 * Int(start)
  proposal = Proposal { opens, closes: opens + length, travel_days }
  typed = "d{days.date_text(opens)}\r{days.date_text(proposal.closes)}\r\x05\x7f{travel_days}\r"
  var desk = Desk(size: wide)
  free = free_copies(desk.app, proposal)
  screen = desk.press("{typed}{okafor}")
  expect desk.app.filter.proposal == proposal and screen.contains(" {free.size} of 11 copies free")

  rows = screen.lines().filter(line => line.contains("/")).map(line => line.words().list())
  expect rows.map(words => words[..3].join(" ")) == free
  for label in free {
    page = desk.press("\r")
    expect page.contains("› {label}") and page.contains("\nFree ") and not page.contains("Not free")
    _ = desk.press("s{down}")
  }
}

test "a copy that's still with its borrower isn't offered, however late it got there" {
  add_record("works.csv", "late,Ann,Latecomer,,,2,30")
  add_record("copies.csv", "late,1,2020-01-01,halden,halden\nlate,2,2026-12-01,halden,aare")
  add_record("shipments.csv", "late,1,swift,halden,aare,2026-03-08,2026-03-12")
  add_record(
    "loans.csv",
    "late,1,aare,,2026-03-01,2026-03-10,4\nlate,2,aare,,2026-03-01,2026-10-10,4",
  )
  var desk = Desk(size: wide)
  offers = desk.press("aann\r{next_fall}")
  expect offers.contains("0 of 2 copies free") and not offers.contains("Latecomer")
  expect desk.press("u").count("Not returned") == 2
}

test "a copy that's kept at the exhibition's venue isn't offered, whoever signed for it" {
  organizer = each("corvid", "halden", "voss")  // a foundation, the gallery or the owner
  add_record("works.csv", "tour,Ann,Tourist,,,2,30")
  add_record("copies.csv", "tour,1,2020-01-01,voss,northgate\ntour,2,2020-01-01,voss,northgate")
  add_record("loans.csv", "tour,1,{organizer},coast,2024-02-10,2024-06-30,4")
  add_record("loans.csv", "tour,2,{organizer},coast,2024-02-10,2024-06-30,4")
  add_record("shipments.csv", "tour,2,swift,northgate,voss,2027-08-10,2027-08-12")
  var desk = Desk(size: wide)
  screen = desk.press("aann\r{next_fall}u")
  expect screen.contains("0 of 2 copies free")
  expect screen.count("Not returned") == 1 and screen.count("Resting") == 1
}

test "a copy isn't offered before its records begin, and its page says when they do" {
  add_record("copies.csv", "birch,3,2029-01-01,halden,halden")
  var desk = Desk(size: wide)
  offers = desk.press("atomas\r{next_fall}")
  expect offers.contains("2 of 3 copies free") and not offers.contains("3/3")

  lines = desk.press("u").lines()
  expect lines.any(line => line.ends_with("Those dates"))
  expect lines.any(line => line.contains("3/3") and line.ends_with("No record yet"))
  page = after_restart("atomas\r{next_fall}u{down}{down}\r")
  expect page.contains("Not free")
    and page.contains("No record yet: its records begin on 2029-01-01")
}

test "a copy can leave on the first day of its records, and no sooner" {
  expect wide_screen("amei\rd2024-10-08\r2024-10-31\r\r").contains("2 of 2 copies free")
  expect wide_screen("amei\rd2024-10-07\r2024-10-31\r\r").contains("0 of 2 copies free")
}

test "typing replaces what a field holds, Enter keeps it, and Backspace edits it" {
  first = "{okafor}d2027-09\r2027-11\r14\r"
  expect wide_screen(first).contains("plus 14 days of travel")
    and wide_screen(first).contains("6 of 11 copies free")
  second = "{first}d2028-03\r2028-05\r\r"
  expect wide_screen(second).contains("Dates 2028-03-01 to 2028-05-31, plus 14 days")
  expect wide_screen("{second}d\x7f4\r\r\r")
    .contains("Dates 2028-04-01 to 2028-05-31, plus 14 days")
}

test "a mistake in the dates can be corrected, and changes nothing until then" {
  backward = "d2027-09\r2027-08\r\r"
  expect wide_screen(backward).contains("It can't close before it opens.")
  expect wide_screen("{backward}{escape}").contains("Dates Any")
  expect wide_screen("{backward}\t\t\x7f9\r\r").contains("Dates 2027-09-01 to 2027-09-30")
}

test "dates that leave no time to travel get a warning" {
  expect wide_screen("d2027-01-13\r2027-02\r\r").contains("would have had to leave on 2027-01-06")
  expect not wide_screen("d2027-01-14\r2027-02\r\r").contains("would have had to leave")
}

test "going back returns to the same row" {
  var desk = Desk(size: wide)
  _ = desk.press("{down}{down}\r{down}{escape}")
  expect ui.highlighted_text(desk.frame).contains("3/5")
}

test "a gallery with no records can be browsed" {
  for _, edit contents in Fs.files { contents.truncate(contents.find_or_end('\n')) }
  screen = wide_screen("\rpa\r{next_fall}uo\rse\rs")
  expect screen.contains("0 of 0 copies free") and screen.contains("Nothing to list.")
}

test "the title bar is one unbroken band" {
  var desk = Desk(size: wide)
  _ = desk.press("")
  expect desk.frame.runs()[0].all(run => run.style.reverse)
}

test "the help lists a page's own keys first, and then those that it shares" {
  var desk = Desk()
  _ = desk.press("{okafor}{next_fall}")
  expect desk.frame.text().lines().last_items(2).map(line => line.trim()) == [
    "a artist  d dates  u unavailable  c clear  o owners  e exhibitions  enter open",
    "space mark  r reserve  v reservations  p print  q quit",
  ]
  _ = desk.press("\r+")
  expect desk.frame.text().lines().last()?.trim()
    == "+ zoom in  - zoom out  enter open  p print  escape back  s search  q quit"
}

test "the search page's help has every key in one piece at 80 columns" {
  screen = after_restart(each("", okafor, next_fall))
  for help in ["e exhibitions", "enter open", "v reservations", "p print", "q quit"] {
    expect screen.contains(help)
  }

  expect after_restart(next_fall).ends_with("\nspace mark r reserve v reservations p print q quit")
}
