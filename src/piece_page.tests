import ./desk {
  Desk, add_record, after_restart, disk_with_sample, down, next_fall, okafor, wide_screen,
}
import ./sample

with Fs, Disk, FileInfo, FileControl = disk_with_sample()

test "a copy opens into parallel timelines, and a list of the same periods" {
  screen = wide_screen("\r").lines()
  expect screen.any(line => line.starts_with("Owner ┣") and line.contains("━┣Corvid Foundation━"))
  expect screen.any(line => line.starts_with("Custody ┣") and line.contains("»┣Margit Voss━"))
  expect screen.filter(line => line.get(4) == '-') == [
    "2020-03-02 2020-11-20 Owned Inés Okafor",
    "2020-03-02 2021-02-08 Held Halden Gallery",
    "2020-11-20 2024-04-15 Owned Margit Voss (private)",
    "2021-02-08 2021-02-10 In transit Swift Art Transit, to Margit Voss",
    "2021-02-10 2024-01-29 Held Margit Voss",
    "2024-01-29 2024-02-02 In transit Meridian Freight, to Northgate Museum",
    "2024-02-02 2024-07-02 Held Northgate Museum",
    "2024-02-10 2024-06-30 On loan Northgate Museum, for The Working Coast",
    "2024-04-15 onward Owned Corvid Foundation",
    "2024-07-02 2024-07-05 In transit Meridian Freight, to Corvid Foundation",
    "2024-07-05 onward Held Corvid Foundation",
    "2024-07-08 2024-10-05 Resting Northgate Museum, for The Working Coast",
  ]
}

test "selecting a sale shows where the copy was that day, and + zooms in on it" {
  keys = "\r{down.repeat(8)}"
  expect wide_screen(keys).contains("▲ 2024-04-15")
  expect wide_screen(keys).contains("Owner: Corvid Foundation Whereabouts: Northgate Museum")
  expect wide_screen("{keys}+++").contains("┣Northgate Museum━")
    and not wide_screen(keys).contains("┣Northgate Museum━")
  expect wide_screen("{keys}++--") == wide_screen(keys)
}

test "a copy's page says whether it's free, and if not, why" {
  expect wide_screen("{next_fall}\r")
    .contains("Free 2027-08-25 to 2028-03-06, with travel and rest")
  resting = "{next_fall}u{down.repeat(9)}\r"
  expect wide_screen(resting).contains("Not free 2027-08-25 to 2028-06-04")
  expect wide_screen(resting).contains("Resting 2027-07-12 to 2028-01-07 (Fotohaus Aare)")
  expect wide_screen("{next_fall}u{down.repeat(5)}\r")
    .contains("Not returned 2026-09-28 onward (Corvid")
}

// Returns a copy's reason for the fall, and those rows of its page that say it's out too long.
fn verdict(label: Str, today: Str) -> (Text, List<Text>) {
  var desk = Desk(today)
  _ = desk.press("{next_fall}u")
  id = sample.find(desk.app.register, label)
  row = desk.app.current.listing.rows.first_where(row => row.link == :piece(id))
    else panic("u lists every copy")
  late = listing(desk.app.register, desk.app.register.piece(id), desk.app.today).rows
    .filter(entry => entry.cells[2].starts_with("Not "))
  (row.cells[row.cells.size - 1], late.map(entry => entry.cells.join(" ")))
}

test "a borrower who has sent a copy back is Not yet back only until it left" {
  add_record("shipments.csv", "tide,2,meridian,northgate,voss,2027-03-02,")
  expect verdict("Low Tide 2/5", "2027-03-03")
    == ("In transit", ["2027-03-01 2027-03-01 Not yet back Northgate Museum, for Northern Light"])
}

test "an overdue copy is Not returned only until a shipment is on record" {
  expect verdict("Night Ferry 1/3", "2027-01-07")
    == ("Not returned", ["2026-09-28 onward Not returned Corvid Foundation, for After Dark"])
  add_record("shipments.csv", "ferry,1,swift,corvid,halden,2027-02-01,")
  expect verdict("Night Ferry 1/3", "2027-01-07")
    == ("In transit", ["2026-09-28 2027-01-31 Not yet back Corvid Foundation, for After Dark"])
}

test "a party who never had a copy that's in transit isn't blamed" {
  add_record("promises.csv", "ferry,2,corvid,,2026-12-01,2027-01-06,0")
  expect verdict("Night Ferry 2/3", "2027-01-07") == ("In transit", [])
  expect after_restart("{okafor}{next_fall}").contains("6 of 11 copies free")
}

test "nor is a borrower whose loan hasn't begun" {
  add_record("shipments.csv", "salt,2,swift,halden,aare,2027-03-05,")
  expect verdict("Salt Works 2/3", "2027-03-06") == ("In transit", [])
}

test "a borrower isn't blamed for the days that a copy was on the road before its last shipment" {
  add_record("shipments.csv", "tide,2,meridian,northgate,vault,2027-03-01,2027-03-05")
  add_record("shipments.csv", "tide,2,swift,vault,voss,2027-03-05,")
  expect verdict("Low Tide 2/5", "2027-03-06") == ("In transit", [])
}

test "nor for those before it was sent to them, though it's still kept back then" {
  add_record("loans.csv", "tide,4,aare,,2026-03-01,2026-03-31,4")
  add_record("shipments.csv", "tide,4,swift,halden,aare,2028-06-01,2028-06-03")
  add_record("shipments.csv", "tide,4,swift,aare,halden,2028-07-01,")
  expect verdict("Low Tide 4/5", "2027-01-07")
    == (
      "Not yet sent",
      [
        "2026-04-01 2028-05-31 Not yet sent Fotohaus Aare",
        "2028-06-03 2028-06-30 Not yet back Fotohaus Aare",
      ],
    )

  page = after_restart("{next_fall}u{down.repeat(3)}\r")
  expect page.contains("› Low Tide 4/5") and page.contains("\nNot free ")
  expect page.contains("\nNot yet sent 2026-04-01 to 2028-05-31 (Fotohaus Aare)\n")
  var lane = (page.lines().first_where(line => line.starts_with("Committed")) else "").char_list()
  lane.dedup()
  expect lane.last_items(3) == ['▒', '╍', '»']
}

test "a borrower with whom a copy's records begin is taken to have kept it since the end" {
  add_record("copies.csv", "birch,3,2026-12-01,halden,aare")
  add_record("loans.csv", "birch,3,aare,,2026-03-01,2026-03-31,4")
  add_record("shipments.csv", "birch,3,swift,aare,halden,2026-12-01,")
  expect verdict("Birch Study IV 3/3", "2027-01-07")
    == ("In transit", ["2026-04-01 2026-11-30 Not yet back Fotohaus Aare"])
}
