// These tests change the records or the date while the browser is open.
import clock { FakeClock }
import io
import system { FakeEnv }
import ./desk {
  Desk, add_record, after_restart, disk_with_sample, down, next_fall, okafor, rename,
  write_reservations,
}
import ./fixtures { day }
import ./sample

with Fs, Disk, FileInfo, FileControl = disk_with_sample(),
  Clock = FakeClock.new(),
  Env = FakeEnv.new()

test "a history isn't saved if an owner has asked for privacy since the run began" {
  var desk = Desk()
  expect desk.press("p").contains("Corvid Foundation")
  rename("parties.csv", "Corvid Foundation,no", "Corvid Foundation,yes")
  told = desk.press("\r")
  expect told.contains("parties.csv has changed") and told.contains("restart")
  expect Fs.files.size == 8 and not io.exists("histories")

  _ = after_restart("p\r")
  printed = io.read_text("histories/ines-okafor-low-tide-1.txt")
  expect printed.count("Private collection") == 2 and not printed.contains("Corvid")
}

test "a new promise stops reserving, a deadline and a list until it's undone, but not a release" {
  write_reservations(sample.coastlines_rows())
  var desk = Desk()
  add_record("promises.csv", "tide,4,aare,edges,2027-10-08,2028-01-23,14")
  before = copy Fs.files
  for keys in ["{okafor}{next_fall}rRival\r\r", "\rvd2027-02-20\r", "\rp\r"] {
    expect desk.press(keys).contains("promises.csv has changed") and Fs.files == before
  }

  expect desk.press("\r\r{down}{down}x").contains("│ Salt Works 3/3")
  expect desk.press("y").contains("Open, 2 copies")

  io.remove("records/promises.csv")
  expect desk.press("p\r").contains("promises.csv can't be read") and not io.exists("histories")
  io.save("records/promises.csv", sample.file_text("promises.csv"))
  expect desk.press("\rp\r").contains("The list is in")
}

test "the first file that has changed is named, before what was typed is judged" {
  var desk = Desk()
  marked = desk.press("{next_fall} ")
  _ = desk.press("r")
  add_record("promises.csv", "tide,4,aare,edges,2027-10-08,2028-01-23,14")
  add_record("parties.csv", "newcomer,Ann Newcomer,no,no")
  told = desk.press("\r\r")
  expect told.contains("Not reserved")
  expect told.contains("parties.csv has changed since this run read it")
  expect not told.contains("name") and not told.contains("promises.csv")
  expect marked.contains("✓ Inés Okafor Low Tide 1/5") and desk.press("\r") == marked
  expect not io.exists("records/reservations.csv")
}

// The keys that lead up to a save, and the key that makes it.
table Save | keys: Str             | last_key: Str {
  history  | "p"                   | "\r"
  list     | "vp"                  | "y"
  reserve  | "{next_fall}rRival\r" | "\r"
  deadline | "vd2027-02-20"        | "\r"
}

// This name gets the list a warning, so that it's saved by y.
fn write_voss_years() {
  write_reservations(sample.reservation_rows(1, "Voss Years", ["tide,1", "tide,2"]))
}

type Damage = one_byte | cut_short | added_line | not_text | removed | denied

test "any change to any of the files stops any save, until the file is as it was" (
  save: Save,
  damage: Damage,
  file: u8,
  position: u16,
) {
  write_voss_years()
  (name, was) = sample.files[file % 8]
  (path, at) = ("records/{name}", position % was.size)
  var desk = Desk()
  _ = desk.press(save.keys)
  match damage {
    :one_byte => Fs.files[path][at] ^= 1
    :cut_short => Fs.files[path].truncate(at)
    :added_line => Fs.files[path].push('\n')
    :not_text => Fs.files[path][at] = 0xff
    :removed => io.remove("records/{name}")
    :denied => Fs.denied = [path]
  }

  changes = Fs.changes_tried
  told = desk.press(save.last_key)
  expect told.contains("│ {name} ") and told.contains("restart") and Fs.changes_tried == changes

  Fs.denied = []
  io.save("records/{name}", was)
  before = copy Fs.files
  expect not desk.press("\rs{save.keys}{save.last_key}").contains("Not ") and Fs.files != before
}

const ms_per_day = 86_400_000

// Starts without --today, in the last second of the day of a reservation's deadline.
fn desk_before_midnight() -> Desk {
  write_voss_years()
  Clock.ms = day("2027-02-07") * ms_per_day - 1000
  Desk("2027-02-06", follows_clock: true)
}

test "whichever way the date moves, any page or box says so, and no key then saves anything" {
  // Each of the pages, the fullest page of a copy, and each of the boxes.
  keys = each(
    "",
    "o",
    "o\r",
    "e",
    "e\r",
    "v",
    "v\r",
    "{next_fall}u\r",
    "a",
    "d",
    "p",
    "vp",
    "vx",
    "vd",
    "{next_fall}rRival\r",
    "p\r",
  )
  var desk = desk_before_midnight()
  expect not desk.press(keys).contains("The date")
  match each(0..4) {
    0 => Clock.ms += 1000
    1 => Clock.ms -= ms_per_day
    2 => Env.vars["TZ"] = "JST-9"
    else => Env.vars["TZ"] = "No/Such_Place"
  }

  changes = Fs.changes_tried
  for key in [down, "y", "\r"] {
    told = desk.press(key)
    expect told.contains("The date ") and told.contains("restart") and Fs.changes_tried == changes
  }
}

test "any save works all through the day that the run began on" {
  save = each(Save.all)
  var desk = desk_before_midnight()
  Clock.ms = day("2027-02-06") * ms_per_day + each(0, ms_per_day - 1000)
  before = copy Fs.files
  expect not desk.press("{save.keys}{save.last_key}").contains("The date") and Fs.files != before
}
