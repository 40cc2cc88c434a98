// These tests change a reservation's deadline by its keys.
import io
import ./desk {
  Desk, after_restart, disk_with_sample, down, end, escape, next_fall, okafor, reservations_path,
  write_reservations,
}
import ./sample

with Fs, Disk, FileInfo, FileControl = disk_with_sample()

fn desk_with_coastlines(today: Str = "2027-01-07") -> Desk {
  write_reservations(sample.coastlines_rows())
  Desk(today)
}

fn is_fall_count(free: Int, today: Str) -> Bool {
  after_restart("{okafor}{next_fall}", today).contains(" {free} of 11 copies free")
}

test "d on a reservation's row changes its deadline, on its list too and after a restart" {
  var desk = desk_with_coastlines()
  box = desk.press("vd")
  expect box.contains("│ Reservation 1: Coastlines") and box.contains("│ Deadline 2027-02-06")
  listed = desk.press("2027-02-20\r")
  expect listed.contains("\n1 Coastlines 2027-09-01 to 2027-11-30 2027-02-20 3 Open")
  expect after_restart("v") == listed

  _ = desk.press("p\r")
  printed = io.read_text("histories/reservation-1.txt")
  expect printed.contains("Deadline: 2027-02-20") and not printed.contains("2027-02-06")
  expect is_fall_count(3, "2027-02-20") and is_fall_count(6, "2027-02-21")
  expect after_restart("v", "2027-02-21").contains("3 Lapsed")
}

test "d on a reservation's page takes a month, or a sooner day" {
  var desk = desk_with_coastlines()
  expect desk.press("v\rd2027-02\r").contains("\nDeadline 2027-02-28")
  expect desk.press("d").contains("│ Deadline 2027-02-28")
  page = desk.press("2027-01-07\r")
  expect page.contains("\nDeadline 2027-01-07") and page.contains("Open, 3 copies")
  expect desk.press("p").contains("Deadline: 2027-01-07")
  expect after_restart("v", "2027-01-08").contains("3 Lapsed")
}

test "a mistake keeps the deadline box open, and Esc then changes nothing" {
  (typed, message) = each(
    ("2027-01-06", "can't be before today"),
    ("2027-08-26", "can't be after the day of leaving"),
    ("2027-08", "can't be after the day of leaving"),
    ("soon", "Give the deadline as"),
    ("dpxyq", "Give the deadline as"),
  )
  var desk = desk_with_coastlines()
  (listed, file) = (desk.press("v"), io.read_text(reservations_path))
  box = desk.press("d{typed}\r")
  expect box.contains(message) and box.contains("│ Deadline {typed} │")
  expect desk.press(escape) == listed and io.read_text(reservations_path) == file
  expect desk.press("d2027-08-25\r").contains("2027-08-25 3 Open")
}

test "a deadline can be kept, edited, pasted over or corrected" {
  (keys, deadline) = each(
    ("", "2027-02-06"),
    ("\x7f9", "2027-02-09"),
    ("\x1b[200~2027-03\x1b[201~", "2027-03-31"),
    ("2027-08\r-01", "2027-08-01"),
  )
  var desk = desk_with_coastlines()
  listed = desk.press("vd{keys}\r")
  expect listed.contains("{deadline} 3 Open") and listed == after_restart("v")
}

test "a new deadline opens a lapsed reservation again" {
  var desk = desk_with_coastlines("2027-02-10")
  expect desk.press("{okafor}{next_fall}").contains("6 of 11 copies free")
  expect desk.press("v").contains("3 Lapsed")
  expect desk.press("d").contains("│ Deadline 2027-03-12")
  expect desk.press("\r").contains("2027-03-12 3 Open")
  expect desk.press("p\r").contains("The list is in")
  expect desk.press("\r{escape}").contains("3 of 11 copies free")
}

test "a lapsed reservation can't take back a copy that another curator now has" {
  var desk = desk_with_coastlines("2027-02-10")
  page = desk.press("{next_fall}rRival\r\rsv{down}\r")
  expect page.contains("Low Tide 1/5 Corvid Foundation Reserved")
  file = io.read_text(reservations_path)
  expect desk.press("d\r").contains("not all of its copies are still")
  expect desk.press("\r") == page and io.read_text(reservations_path) == file

  expect desk.press("xyd\r").contains("Coastlines Open, 2 copies")
  expect desk.press(escape).count(" Open") == 2
}

test "a copy that a lapsed reservation takes again loses its mark, and the others keep theirs" {
  var desk = desk_with_coastlines("2027-02-10")
  expect desk.press("{okafor}{next_fall} {down}{down} ").contains("2 marked")
  expect desk.press("vd\r{escape}").contains("1 marked 3 of 11 copies free")
  page = desk.press("rOther\r\r")
  expect page.contains("Other Open, 1 copy") and page.contains("Low Tide 4/5")
}

test "a released copy stays released under a new deadline" {
  var desk = desk_with_coastlines()
  _ = desk.press("v\rxyd2027-02-20\r")
  expect after_restart("v").contains("2027-02-20 2 Open") and is_fall_count(4, "2027-01-07")
}

test "a new deadline keeps the page and the row, and reaches the pages that led there" {
  write_reservations(sample.coastlines_rows() + sample.reservation_rows(2, "Trees", ["birch,1"]))

  // into its second copy, and by the last row into it again
  path = "v{down}\r{down}\r{end}\r{down}{down}"
  var desk = Desk()
  expect desk.press("{path}d2027-02-20\r").contains("\nDeadline 2027-02-20")
  var restarted = Desk()
  _ = restarted.press(path)
  expect desk.app.current == restarted.app.current and desk.app.trail == restarted.app.trail

  expect desk.press("sv{down}d2027-03\r\r").contains("Coastlines Open")
}

test "a run that hasn't seen another's change can't change a deadline" {
  var first = desk_with_coastlines(), second = Desk()
  _ = first.press("vd2027-02-20\r")
  expect second.press("vd2027-02-25\r").contains("reservations.csv has changed")
  expect second.press("\r").contains("2027-02-06 3 Open")
  expect after_restart("v").contains("2027-02-20 3 Open")
  expect sample.files.all(((name, contents)) => Fs.files["records/{name}"] == contents)
}

test "nor can it keep the deadline that it knows, though its list still prints with that one" {
  var first = desk_with_coastlines(), second = Desk()
  _ = second.press("vd2027-02-20\r")
  told = first.press("vd\r")
  expect told.contains("Not changed") and told.contains("reservations.csv has changed")
  expect first.press("\rp\r").contains("The list is in")
  expect io.read_text("histories/reservation-1.txt").contains("Deadline: 2027-02-06")
  expect after_restart("v").contains("2027-02-20 3 Open")
}

test "a deadline that can't be saved says so, and changes nothing" {
  var desk = desk_with_coastlines()
  before = desk.press("v\r")
  Fs.free_bytes = 0
  expect desk.press("d2027-02-20\r").contains("Not changed")
  expect desk.press("d\r") == before and after_restart("v\r") == before
}

test "whichever write fails, the screen and the file agree on the deadline" {
  var desk = desk_with_coastlines()
  _ = desk.press("vd2027-02-20")
  Fs.failing_changes = [each(0..12)]
  is_refused = desk.press("\r").contains("Not changed")
  Fs.failing_changes = []
  Disk.restart(each(0..4))  // What wasn't synced may be lost.
  listed = desk.press(if is_refused { "\r" } else { "" })
  expect listed == after_restart("v") and listed.contains("2027-02-06") == is_refused
}

test "the deadline box opens through the day of leaving, and not after" {
  expect after_restart("{okafor}d2027-01-14\r2027-01-31\r\r{down}{down}rSoon\r\r")
    .contains("Low Tide 4/5")
  expect after_restart("vd").contains("│ Deadline 2027-01-07")
  var desk = Desk("2027-01-08")
  before = desk.press(each("v", "v\r"))
  told = desk.press("d")
  expect told.contains("leaving day has passed") and not told.contains("Change the deadline")
  expect desk.press("\r") == before
}

test "the field starts as the deadline through its last day, and never after the day of leaving" {
  (today, deadline) =
    each(("2027-02-06", "2027-02-06"), ("2027-02-07", "2027-03-09"), ("2027-08-25", "2027-08-25"))
  var desk = desk_with_coastlines(today)
  expect desk.press("vd").contains("│ Deadline {deadline}")
}

test "the help has d for a reservation, and elsewhere d changes no deadline" {
  expect after_restart("vd") == after_restart("v")
  var desk = desk_with_coastlines()
  expect desk.press(each("v", "v\r"))
    .ends_with("\nenter open p print list d deadline x release escape back s search q quit")
  expect desk.press("sd").contains("Proposed exhibition")
  expect after_restart("\r{end}d") == after_restart("\r{end}")
}
