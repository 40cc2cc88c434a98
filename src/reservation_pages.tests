import ./desk {
  Desk, add_record, after_restart, disk_with_sample, down, end, escape, next_fall, okafor,
  write_reservations,
}
import ./sample

with Fs, Disk, FileInfo, FileControl = disk_with_sample()

test "with no file, there are no reservations" {
  expect after_restart("v").contains("0 reservations")
}

test "v lists the reservations, newest first, and each opens into its copies" {
  birches = sample.reservation_rows(3, "Trees", ["birch,1", "stair,1"])
  write_reservations(sample.coastlines_rows() + birches)
  var desk = Desk()
  expect desk.press("v").lines()[3..6] == [
    "No. Name Dates Deadline Copies State",
    "3 Trees 2027-09-01 to 2027-11-30 2027-02-06 2 Open",
    "1 Coastlines 2027-09-01 to 2027-11-30 2027-02-06 3 Open",
  ]

  page = desk.press("\r").lines()
  expect page[1..4] == [
    "Trees Open, 2 copies",
    "Dates 2027-09-01 to 2027-11-30, plus 7 days of travel each way, and rest",
    "Deadline 2027-02-06",
  ]
  expect page[6..8] == [
    "Mei Harada Stairwell, Osaka 1/2 Halden Gallery Free",
    "Tomas Lindqvist Birch Study IV 1/3 Margit Voss Free",
  ]
  expect desk.press("{down}\r").contains("Reservation 3 › Birch Study IV 1/3")
}

test "a reservation keeps its copies through its deadline, and has then lapsed" {
  write_reservations(sample.coastlines_rows())
  (today, count, state) = each(("2027-02-06", 3, "Open"), ("2027-02-07", 6, "Lapsed"))
  var desk = Desk(today)
  expect desk.press("{okafor}{next_fall}").contains("{count} of 11 copies free")
  expect desk.press("v").contains("2027-02-06 3 {state}")
}

test "a later promise of one copy puts the reservation in Clash, unless it has lapsed" {
  write_reservations(sample.coastlines_rows())
  add_record("promises.csv", "tide,1,aare,edges,2027-10-08,2028-01-23,14")
  expect after_restart("v").contains("3 Clash")
    and after_restart("v", "2027-02-07").contains("3 Lapsed")
  expect after_restart("v\r").lines()[6..9] == [
    "Inés Okafor Low Tide 1/5 Corvid Foundation Promised",
    "Inés Okafor Low Tide 2/5 Margit Voss Free",
    "Inés Okafor Salt Works 3/3 Inés Okafor Free",
  ]
}

test "two reservations of one copy clash with each other" {
  write_reservations(sample.coastlines_rows() + sample.reservation_rows(2, "Rival", ["salt,3"]))
  expect after_restart("v").count("Clash") == 2
  expect after_restart("v\r").contains("3/3 Inés Okafor Reserved")
}

test "a copy's page shows its reserved days and the reservation's name, until that lapses" {
  write_reservations(sample.coastlines_rows())
  (row, last) = each((0, "2028-03-06"), (10, "2028-06-04"))
  keys = "{next_fall}u{down.repeat(row)}\r{end}"  // End selects the last row.
  var desk = Desk()
  page = desk.press(keys)
  expect page.contains("2027-08-25 {last} Reserved Coastlines")
  expect page.contains("Reserved 2027-08-25 to {last} (Coastlines)")
  expect page.contains("\nReserved Coastlines ▓")
  expect page.lines().any(line => line.starts_with("Committed") and line.ends_with("▓"))
  expect desk.press("\r").contains("Coastlines Open, 3 copies")
  expect not after_restart(keys, "2027-02-07").contains("Coastlines")
}

test "a long name crowds nothing out at 80 by 24" {
  var desk = Desk()
  name = "Coast 海岸 ".repeat(50)
  expect desk.press("{next_fall}r{name}\r").contains("Tab move Esc cancel")
  expect desk.press("\r").contains("… Open, 1 copy")
  expect desk.press("\r").contains("\nReserved Coast 海岸")
  expect desk.press("sv").contains("… 2027-09-01 to 2027-11-30 2027-02-06 1 Open")
  expect desk.press("x").contains("y release Esc cancel")
  box = desk.press("{escape}d")
  expect box.contains("Reservation 1: Coast 海岸") and box.contains("Enter change Esc cancel")
}
