import file_details
import ./desk { disk_with_sample, reservations_path }
import ./fixtures { coastlines, day }
import ./load
import ./reservation_form { Form }
import ./sample

with Fs, Disk, FileInfo, FileControl = disk_with_sample()

fn loaded(text: Str) -> Register {
  load.from_files(file => if file == name { copy text } else { sample.file_text(file) })
}

// Reserves copies for the fall, and returns the file's new text.
fn reserve(edit register: Register, text: Str, title: Str, labels: [Str]) -> Text {
  today = day("2027-01-07")
  ids = labels.map(label => sample.find(register, label))
  request = Form { ..Form(ids, coastlines().proposal, today), name: title }.request(today)
  reservation = reserving.reserve(edit register, request, today)
  Saved { contents: text }.with_reservation(register, reservation)
}

test "a reservation is written as a row for each copy" {
  var register = sample.gallery()
  labels = ["Salt Works 3/3", "Low Tide 1/5", "Low Tide 2/5"]
  expect reserve(edit register, Saved {}.text(), "Coastlines", labels)
    == Saved {}.text() + sample.coastlines_rows()
}

// As a spreadsheet might have saved it, with a column of the registrar's own.
const edited =
  "\u{feff}Work;Number;Note;Reservation;Name;Opens;Closes;Travel_days;Deadline;Released\r\n"
    + "TIDE;4;\"call her; soon\";7;Old  one;2027-09-01;2027-11-30;7;2027-02-06;"

test "a file that was edited keeps its layout and its other columns" {
  var register = loaded(edited)
  expect reserve(edit register, edited, "A, b; c", ["Low Tide 1/5"]).trim_end()
    == edited + "\r\ntide;1;;8;\"A, b; c\";2027-09-01;2027-11-30;7;2027-02-06;"
}

test "a release dates just its own rows, however they're written" {
  text = edited
    + "\r\n\r\ntide;1;\"two\r\nlines\";07;Old one;2027-09-01;2027-11-30;7;2027-02-06;\r\n"
    + "tide;4;;7;;;;;;2027-01-02\r\ntide;4;;8;Rival;2027-09-01;2027-11-30;7;2027-02-06;\r\n"
  register = loaded(text)
  reservation = Reservation { ..coastlines(), number: 7, name: "Old one" }
  (label, row) = each(("Low Tide 4/5", 0), ("Low Tide 1/5", 1))
  release = Release { reservation, only: sample.find(register, label) }
  var parts = text.split_text("2027-02-06;").map(part => "{part}")
  parts[row + 1] = "2027-01-07" + parts[row + 1]
  expect Saved { contents: text }.with_release(register, release, day("2027-01-07"))
    == parts.join("2027-02-06;")
}

test "a new deadline goes in just the reservation's unreleased rows, however they're written" {
  own = edited
    + "\r\n\r\ntide;1;\"two\r\nlines\";07;Old one;2027-09-01;2027-11-30;7;2027-02-06; \r\n"
  others = "tide;2;;7;Old one;2027-09-01;2027-11-30;7;2027-02-06;2027-01-02\r\n"
    + "tide;4;;8;Old one;2027-09-01;2027-11-30;7;2027-02-06;\r\n"
  expect Saved { contents: own + others }.with_deadline(7, day("2027-02-20"))
    == own.replace("2027-02-06", "2027-02-20") + others
}

test "any name reads back as it was reserved" (typed: Text, signs: [u8; 12], is_edited: Bool) {
  title =
    typed + signs.map(sign => [",", ";", "|", "\"", " ", "'", "=", "\n"][sign % 8]).join("") + "!"
  text = if is_edited { copy edited } else { Saved {}.text() }
  var register = loaded(text)
  written = reserve(edit register, text, title, ["Low Tide 1/5", "Salt Works 3/3"])
  expect reserving.standings(loaded(written), 0) == reserving.standings(register, 0)
}

test "a file isn't saved over if it has been made, changed or removed since it was read" {
  (was, now): (Text?, Text?) = each((none, "theirs"), ("mine", "theirs"), ("mine", none))
  if now is some(text) { io.save(reservations_path, text) }
  expect save(reservations_path, Saved { contents: was }, "new") fails :changed

  expect read(reservations_path).contents == now
}

test "a save that the disk stops either leaves the old file, or says that it may not have" {
  was = save(reservations_path, Saved {}, "old")
  first = each(0..10)
  Fs.failing_changes = List.filled_by(30, later => first + later)
  _ = save(reservations_path, was, "new") catch e {
    expect read(reservations_path).contents == if e is :unconfirmed { "new" } else { "old" }
  }
}

type Obstruction = no_drive | empty_drive | file_for_drive | link_to_itself | folder | not_text

test "a file that's listed but can't be read is neither taken for no file nor saved over" {
  linked: Path = "/drive/reservations.csv"
  obstruction = each(Obstruction.all)
  match obstruction {
    :no_drive => {}
    :empty_drive => io.make_folders("/drive")
    :file_for_drive => io.save("/drive", "")
    :link_to_itself => file_details.make_symlink("reservations.csv", reservations_path)
    :folder => io.make_folders(reservations_path)
    :not_text => io.save(reservations_path, [0xff])
  }

  if not io.exists(reservations_path) { file_details.make_symlink(linked, reservations_path) }
  before = copy Fs.files
  if each(false, true) {
    expect read(reservations_path) fails io.Error { path: "records/reservations.csv", .. }
  } else {
    // This run began before anything had that name.
    expect save(reservations_path, Saved {}, "new") fails _
  }

  expect Fs.files == before
}
