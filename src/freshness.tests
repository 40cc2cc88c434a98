// These tests change the records while the browser is open.
import io
import ./desk {
  Desk, add_record, after_restart, disk_with_sample, down, next_fall, okafor, rename,
  write_reservations,
}
import ./sample

with Fs, Disk, FileInfo, FileControl = disk_with_sample()

test "a history isn't saved if an owner has asked for privacy since the run began" {
  var desk = Desk()
  expect desk.press("p").contains("Corvid Foundation")
  rename("parties.csv", "Corvid Foundation,no", "Corvid Foundation,yes")
  told = desk.press("\r")
  expect told.contains("parties.csv has changed") and told.contains("restart")
  expect Fs.files.size == 8 and not io.exists("histories")

  _ = after_restart("p\r")
  printed = io.read_text("histories/ines-okafor-low-tide-1.txt")
  expect printed.count("Private collection") == 2 and not printed.contains("Corvid")
}

test "a new promise stops reserving, a deadline and a list until it's undone, but not a release" {
  write_reservations(sample.coastlines_rows())
  var desk = Desk()
  add_record("promises.csv", "tide,4,aare,edges,2027-10-08,2028-01-23,14")
  before = copy Fs.files
  for keys in ["{okafor}{next_fall}rRival\r\r", "\rvd2027-02-20\r", "\rp\r"] {
    expect desk.press(keys).contains("promises.csv has changed") and Fs.files == before
  }

  expect desk.press("\r\r{down}{down}x").contains("│ Salt Works 3/3")
  expect desk.press("y").contains("Open, 2 copies")

  io.remove("records/promises.csv")
  expect desk.press("p\r").contains("promises.csv can't be read") and not io.exists("histories")
  io.save("records/promises.csv", sample.file_text("promises.csv"))
  expect desk.press("\rp\r").contains("The list is in")
}

// The keys that lead up to a save, and the key that makes it.
table Save | keys: Str                       | last_key: Str {
  history  | "p"                             | "\r"
  list     | "vp"                            | "y"
  reserve  | "d2027-09\r2027-11\r\rrRival\r" | "\r"
  deadline | "vd2027-02-20"                  | "\r"
}

type Damage = one_byte | cut_short | added_line | not_text | removed | denied

test "any change to any of the files stops any save, until the file is as it was" (
  save: Save,
  damage: Damage,
  file: u8,
  position: u16,
) {
  // This name gets the list a warning, so that it's saved by y.
  write_reservations(sample.reservation_rows(1, "Voss Years", ["tide,2"]))
  (name, was) = sample.files[file % 8]
  (path, at) = ("records/{name}", position % was.size)
  var desk = Desk()
  _ = desk.press(save.keys)
  match damage {
    :one_byte => Fs.files[path][at] ^= 1
    :cut_short => Fs.files[path].truncate(at)
    :added_line => Fs.files[path].push('\n')
    :not_text => Fs.files[path][at] = 0xff
    :removed => io.remove("records/{name}")
    :denied => Fs.denied = [path]
  }

  changes = Fs.changes_tried
  told = desk.press(save.last_key)
  expect told.contains("│ {name} ") and told.contains("restart") and Fs.changes_tried == changes

  Fs.denied = []
  io.save("records/{name}", was)
  before = copy Fs.files
  expect not desk.press("\rs{save.keys}{save.last_key}").contains("Not ") and Fs.files != before
}
