import ./desk {
  Desk, add_record, after_restart, box_text, disk_with_sample, down, end, escape, home, next_fall,
  rename, reserve_three, write_reservations,
}
import ./sample

with Fs, Disk, FileInfo, FileControl = disk_with_sample()

fn prints() -> List<Text> {
  Fs.files.keys().filter(name => name.starts_with("histories/"))
}

fn printed_list() -> Text { io.read_text("histories/reservation-1.txt") }

test "p and Enter save a reservation's list, from its page or from its row" {
  var desk = Desk()
  expect desk.press("{reserve_three}p").contains("Lender: Corvid Foundation")
    and prints().is_empty()
  expect desk.press("\r").contains("The list is in histories/reservation-1.txt")
  expect printed_list() == """
    Coastlines
    Exhibition: 2027-09-01 to 2027-11-30
    Deadline: 2027-02-06

    Inés Okafor
    Low Tide, 2019
    Gelatin silver print
    Number 1 from an edition of 5
    Lender: Corvid Foundation

    Inés Okafor
    Low Tide, 2019
    Gelatin silver print
    Number 2 from an edition of 5
    Lender: Private collection

    Inés Okafor
    Salt Works, 2021
    Chromogenic print
    Number 3 from an edition of 3
    Lender: Inés Okafor

    """
  expect desk.press("\rsvp\r").contains("histories/reservation-1-v2.txt")
  expect Fs.files["histories/reservation-1-v2.txt"] == printed_list().bytes
}

test "p on a reserved copy's page still prints its history, whichever row is selected" {
  expect after_restart("{reserve_three}\r{end}p\r").contains("The history is in")
}

test "a list prints through its deadline, and then says that it has lapsed" {
  write_reservations(sample.coastlines_rows())
  expect after_restart("vp", "2027-02-07").contains("has lapsed")
  _ = after_restart("vp\r", "2027-02-07")
  expect prints().is_empty() and after_restart("vp\r", "2027-02-06").contains("The list is in")
}

test "a list doesn't print until the copy that clashes is released" {
  write_reservations(sample.coastlines_rows())
  add_record("promises.csv", "tide,1,aare,edges,2027-10-08,2028-01-23,14")
  var desk = Desk()
  expect desk.press("v\rp").contains("is in Clash")
  _ = desk.press("\r")
  expect prints().is_empty()
  _ = desk.press("xyp\r")
  expect printed_list().count("Lender: ") == 2 and not printed_list().contains("Corvid")
}

test "a file in the folder's place stops a print, and is left alone, until it's removed" {
  write_reservations(sample.coastlines_rows())
  io.save("histories", "not a folder")
  var desk = Desk()
  expect desk.press("vp\r").contains("Not printed") and io.read_text("histories") == "not a folder"
  io.remove("histories")
  expect desk.press("\rp\r").contains("The list is in histories/reservation-1.txt")
  expect printed_list().starts_with("Coastlines\n")
}

test "the lender is today's owner, or the first if the records begin later" {
  add_record("copies.csv", "birch,3,2027-03-01,corvid,halden")
  add_record("sales.csv", "birch,3,2027-04-01,corvid,voss")
  add_record("sales.csv", "tide,4,2027-01-07,okafor,adeyemi\ntide,4,2027-01-08,adeyemi,voss")
  write_reservations(sample.reservation_rows(1, "Coastlines", ["birch,3", "tide,4"]))
  _ = after_restart("vp\r")
  expect printed_list().lines().filter(line => line.starts_with("Lender"))
    == ["Lender: Daniel Adeyemi", "Lender: Corvid Foundation"]
}

test "part of a private lender's name anywhere on a list gets a warning, and only y saves it" {
  write_reservations(sample.coastlines_rows())
  (file, text) = each(
    ("works.csv", "Salt Works"),
    ("works.csv", "2021"),
    ("works.csv", "Chromogenic print"),
    ("parties.csv", "Corvid Foundation"),
    ("reservations.csv", "Coastlines"),
  )
  rename(file, text, "Mrs. Voss at Home")
  var desk = Desk()
  warning = desk.press("vp\r")
  expect warning.contains("this list has part of") and warning.contains("Private owner Margit Voss")
  expect warning.contains("Parts found Voss") and prints().is_empty()
  expect desk.press("y").contains("The list is in") and not printed_list().contains("Margit")

  // Her whole name there stops it.
  rename(file, "Mrs. Voss", "Margit Voss")
  expect after_restart("vpy").contains("Margit Voss has asked for privacy") and prints().size == 1
}

test "a private owner who lends nothing on a list gets no warning, but her whole name stops it" {
  var desk = Desk()
  page = desk.press("{next_fall}{down}{down}rMargit Voss Remembered\r\r")
  expect page.contains("Margit Voss Remembered Open, 1 copy") and page.contains("Low Tide 4/5")
  expect desk.press("py").contains("Margit Voss has asked for privacy")
  _ = desk.press("\ry")
  expect prints().is_empty()

  // She sold Low Tide 1/5 years ago.
  expect not desk.press("s{home}rVoss Years\r\rp").contains("Warning")
  expect desk.press("\r").contains("reservation-2.txt")
}

test "a warning names the first private lender, and counts each of the others once" {
  rename("parties.csv", "Corvid Foundation,no", "Ann Corvid,yes")
  write_reservations(sample.reservation_rows(1, "Voss and Corvid", ["salt,1", "tide,2", "tide,1"]))
  warning = after_restart("vp")
  expect warning.contains("Private owner Ann Corvid") and warning.contains("1 more private owner.")
}

// Renames Margit Voss, who has owned Low Tide 1/5 and lends 2/5, and renames that work.
fn desk_renaming(owner: Str, title: Str) -> Desk {
  rename("parties.csv", "Margit Voss", owner)
  rename("works.csv", "Low Tide", title)
  write_reservations(sample.coastlines_rows())
  Desk()
}

test "a character of a name with no spaces gets a warning, and only y saves the history or list" {
  (owner, title) = each(
    ("山田太郎", "山田氏の肖像"),
    ("王小明", "王先生"),
    ("김민수", "민수 김"),
    ("山田太郎 Collection", "太郎の庭"),
    ("山田太郎", "富士山"),
  )
  var desk = desk_renaming(owner, title)
  preview = if each(false, true) { desk.press("vp") } else { desk.preview_history("{title} 1/5") }
  expect preview.contains("Private owner {owner}") and desk.press("\r") == preview
  expect prints().is_empty() and desk.press("y").contains("Printed") and prints().size == 1

  // She never owned this one.
  _ = desk.press("\r")
  expect not desk.preview_history("{title} 4/5").contains("Warning")
  expect desk.press("\r").contains("The history is in")
}

test "other characters get no warning" {
  (owner, title) = each(("山田太郎", "海辺"), ("김민수", "바다"))
  var desk = desk_renaming(owner, title)
  expect not desk.preview_history("{title} 1/5").contains("Warning")
  expect desk.press("\r").contains("The history is in")
}

test "a whole name with no spaces is still refused" {
  var desk = desk_renaming("山田太郎", "山田太郎の肖像")
  expect desk.preview_history("山田太郎の肖像 1/5").contains("has asked for privacy")
  _ = desk.press("y\r")
  expect prints().is_empty()
}

test "the characters that were found are given in the name's order" {
  var desk = desk_renaming("山田太郎", "郎と山")
  preview = if each(false, true) { desk.press("vp") } else { desk.preview_history("郎と山 1/5") }
  expect preview.contains("Private owner 山田太郎 │") and preview.contains("Parts found 山, 郎 │")
}

test "an artist who lends a copy privately is named only as the artist, with no warning" {
  rename("parties.csv", "Inés Okafor,no", "Inés Okafor,yes")
  write_reservations(sample.coastlines_rows())
  var desk = Desk()
  expect not desk.press("vp").contains("Warning") and desk.press("\r").contains("The list is in")
  list = printed_list()
  expect list.count("Okafor") == 3 and list.count("\n\nInés Okafor\n") == 3
  expect list.lines().filter_map(line => line.strip_prefix("Lender: "))
    == ["Corvid Foundation", "Private collection", "Private collection"]
}

test "a refusal says where a history or a list could have the name" {
  var desk = desk_renaming("Margit Voss", "For Margit Voss")
  expect box_text(desk.preview_history("For Margit Voss 1/5"))
    == "Margit Voss has asked for privacy, but that name is part of this work's caption or of another owner's name. Enter close"
  expect box_text(desk.press("\rsvp"))
    == "Margit Voss has asked for privacy, but that name is part of this reservation's name, of a work's caption or of a lender's name. Enter close"
  _ = desk.press("\r")
  expect prints().is_empty()
}

test "a list that isn't Open is refused for that, before any name is looked for" {
  _ = desk_renaming("Margit Voss", "For Margit Voss")
  expect box_text(after_restart("vpy", "2027-02-07"))
    == "This reservation has lapsed. Its deadline was 2027-02-06. Enter close"
  add_record("promises.csv", "tide,1,aare,edges,2027-10-08,2028-01-23,14")
  expect box_text(after_restart("vpy")).starts_with("This reservation is in Clash.")
  expect prints().is_empty()
}
