import ./desk {
  Desk, add_record, after_restart, disk_with_sample, down, end, escape, mark_three, next_fall,
  okafor, reserve_three, write_reservations,
}
import ./sample

with Fs, Disk, FileInfo, FileControl = disk_with_sample()

// The copies in these rows of Okafor's works.
fn labels(lines: [Str]) -> List<Text> {
  lines.filter(line => line.contains("/")).map(line => line.words().list()[..3].join(" "))
}

fn marked(screen: Str) -> List<Text> {
  labels(screen.lines().filter_map(line => line.strip_prefix("✓ ")))
}

test "Space marks and unmarks a free copy, and the marks are counted" {
  var desk = Desk()
  screen = desk.press(mark_three)
  expect marked(screen) == ["Low Tide 1/5", "Low Tide 2/5", "Salt Works 3/3"]
  expect screen.contains("3 marked 6 of 11 copies free") and screen.contains("space mark")
  expect desk.press(" ").contains("2 marked")
  expect marked(desk.press("")) == ["Low Tide 1/5", "Low Tide 2/5"]
}

test "Space marks nothing without dates, off the search page, or if the copy isn't free" {
  keys = each(okafor, "{next_fall}e\r", "{next_fall}u{down}{down}")
  expect after_restart("{keys} s") == after_restart("{keys}s")
}

test "marks outlast another artist, another page, u and a mistake in the dates" {
  keys = each("amei\r{okafor}", "\r{escape}", "vs", "u", "dsoon\r\r\r{escape}")
  expect marked(after_restart(mark_three + keys)) == marked(after_restart(mark_three))
}

test "submitting dates or c clears the marks" {
  screen = after_restart(mark_three + each("d\r\r\r", "c"))
  expect marked(screen).is_empty() and not screen.contains("marked")
}

test "r reserves the marked copies, which are then kept back, even after a restart" {
  var desk = Desk()
  expect desk.press("{mark_three}r")
    .contains("3 copies for 2027-09-01 to 2027-11-30, leaving 2027-08-25")
  expect desk.press("Coastlines\r").contains("Deadline 2027-02-06")
  page = desk.press("\r")
  expect page.contains("› Reservation 1") and page.contains("Coastlines Open, 3 copies")

  offers = desk.press(escape)
  expect offers.contains("3 of 11 copies free") and not offers.contains("marked")
  expect labels(offers.lines()) == ["Low Tide 4/5", "Night Ferry 3/3", "Salt Works 1/3"]
  all = desk.press("u {down} {down.repeat(9)} ")
  expect all.count("Reserved") == 3 and marked(all).is_empty()

  expect after_restart("{okafor}{next_fall}") == offers
  expect after_restart("{okafor}{next_fall}u") == all
  expect after_restart("v\r").lines()[1..] == page.lines()[1..]
  expect sample.files.all(((name, contents)) => Fs.files["records/{name}"] == contents)
  expect Fs.files.size == 9
}

test "with no marks, r reserves the selected copy, if it's free" {
  expect after_restart("{next_fall}u{down}{down}r") == after_restart("{next_fall}u{down}{down}")
  expect after_restart("r") == after_restart("")
  expect after_restart("{next_fall}{down}rOne\r2027-03-01\r").lines()[3..8] == [
    "Deadline 2027-03-01",
    "─".repeat(78),
    "Artist Work No. Owner Those dates",
    "Inés Okafor Low Tide 2/5 Margit Voss Free",
    "",
  ]
}

// Selects Low Tide 4/5, for an exhibition that closes on January 31.
fn desk_for_january(opens: Str) -> Desk {
  var desk = Desk()
  _ = desk.press("{okafor}d{opens}\r2027-01-31\r\r{down}{down}")
  expect desk.app.selected_offer() == sample.find(desk.app.register, "Low Tide 4/5")
  desk
}

test "r is refused if the copy would have had to leave before today" {
  var desk = desk_for_january("2027-01-13")
  expect desk.press("r").contains("would have had to leave before today")
}

test "a mistake keeps the box open, and Esc then reserves nothing" {
  (typed, message) = each(
    (" \r\r", "Give the reservation a name."),
    ("Soon\r2027-01-06\r", "can't be before today"),
    ("Soon\r2027-01-08\r", "can't be after the day of leaving"),
  )
  var desk = desk_for_january("2027-01-14")
  before = desk.press(" ")
  expect desk.press("r").contains("Deadline 2027-01-07")
  expect desk.press(typed).contains(message)
  expect desk.press(escape) == before and Fs.files.size == 8
}

test "a mistake in a reservation can be corrected" {
  expect after_restart("{mark_three}r\r\r\tLate\r2027-08\r\x7f7\r").contains("Late Open, 3 copies")
}

test "a reservation that can't be saved says so, and changes nothing" {
  var desk = Desk()
  before = desk.press(mark_three)
  Fs.free_bytes = 0
  expect desk.press("rCoastlines\r\r").contains("Not reserved")
  expect desk.press("\r") == before and Fs.files.size == 8

  Fs.free_bytes = 10_000
  expect desk.press("rCoastlines\r\r").contains("› Reservation 1")
}

test "whichever write fails, the screen and the file agree on whether there's a reservation" {
  var desk = Desk()
  _ = desk.press("{mark_three}rCoastlines\r")
  Fs.failing_changes = [each(0..12)]
  if desk.press("\r").contains("Not reserved") { _ = desk.press("\r") }
  Fs.failing_changes = []
  Disk.restart(each(0..4))  // What wasn't synced may be lost.
  expect desk.press("sv") == after_restart("v")
}

test "x and y release a reservation, and its number isn't used again" {
  var desk = Desk()
  listed = desk.press("{reserve_three}sv")
  expect desk.press("x\r").contains("Reservation 1: Coastlines")
  expect desk.press(escape) == listed and after_restart("v") == listed
  expect desk.press("xy").contains("0 reservations")
  expect desk.press(escape).contains("6 of 11 copies free")

  desk = Desk()
  page = desk.press("{next_fall}amei\r atomas\r rTrees\r\r")
  expect page.contains("› Reservation 2") and page.contains("Trees Open, 2 copies")
  expect page.contains("Stairwell, Osaka 1/2") and page.contains("Birch Study IV 1/3")
}

test "releasing the copy that clashes opens the reservation again, on every page" {
  _ = after_restart(reserve_three)
  add_record("promises.csv", "tide,1,aare,edges,2027-10-08,2028-01-23,14")
  var desk = Desk()
  expect desk.press("v").contains("3 Clash") and desk.press("\rx").contains("│ Low Tide 1/5")
  page = desk.press("y")
  expect page.contains("Open, 2 copies") and not page.contains("Low Tide 1/5")
  expect desk.press(escape).contains("2 Open") and after_restart("v\r") == page
}

test "releasing the last copy removes the reservation, and each of its pages that led there" {
  var desk = Desk()

  // into its copy, and by the last row into it again
  _ = desk.press("{next_fall}rOne\r\r\r{end}\r")
  screen = desk.press("xy")
  expect screen.starts_with("Artwork whereabouts › Low Tide 1/5 Today")
    and not screen.contains("One")
  expect desk.press("{escape}v").contains("0 reservations")
  expect after_restart("v").contains("0 reservations")
}

test "x does nothing on the search page or on a copy's" {
  _ = after_restart(reserve_three)
  expect after_restart("xy") == after_restart("")
  expect after_restart("\r{end}xy") == after_restart("\r{end}")
}

test "a run that hasn't seen another's change can neither reserve nor release" {
  _ = after_restart(reserve_three)
  var first = Desk(), second = Desk()
  expect first.press("{next_fall}rFirst\r\r").contains("Low Tide 4/5")
  offers = second.press(next_fall)
  expect second.press("rSecond\r\r").contains("reservations.csv has changed")
  expect second.press("\r") == offers
  listed = second.press("v")
  expect second.press("xy").contains("Not released") and second.press("\r") == listed

  restarted = after_restart("v")
  expect restarted.contains("2 reservations") and restarted.contains("\n2 First")
  expect restarted.contains("\n1 Coastlines")
}

test "after the highest number, reserving is refused, and the rest still works" {
  write_reservations(sample.reservation_rows(Int.max_value(), "Coastlines", ["tide,1", "tide,2"]))
  var desk = Desk()
  before = copy Fs.files
  told = desk.press("{okafor}{next_fall}r")
  expect told.contains("No reservation number is left") and Fs.files == before
  expect desk.press("\rvp\r").contains("reservation-9223372036854775807.txt")
  expect desk.press("\rxy").contains("0 reservations")

  // Its number is still used.
  expect after_restart("{next_fall}r").contains("No reservation number is left")
}

test "with the files' numbers at their limits, reserving works or says why not" {
  top = Int.max_value()
  (number, last, released) = (each(1, top), each(1, top - 1, top), each("", "2027-01-01"))
  (rest, travel) = each((0, 0), (3_652_425, 0), (0, 3_652_425))
  add_record("works.csv", "ann,Ann,Study,,,{top},{rest}")
  add_record("copies.csv", "ann,{number},0000-01-01,halden,halden")
  add_record("loans.csv", "tide,1,aare,,9999-12-31,9999-12-31,{travel}")
  write_reservations("{last},Old,9999-12-31,9999-12-31,0,9999-12-31,tide,1,{released}\n")
  var desk = Desk()
  told = desk.press("aann\r{next_fall}r")
  if last == top {
    expect told.contains("No reservation number is left")
  } else {
    expect desk.press("New\r\r").contains("› Reservation {last + 1}")
    expect desk.press("d2027-03\rp\r").contains("reservation-{last + 1}.txt")
    expect after_restart("v").contains("\n{last + 1} ")
  }
}
