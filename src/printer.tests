import ./desk {
  Desk, add_record, after_restart, disk_with_sample, down, end, escape, printed_list, prints,
  reserve_three, wide_screen, write_reservations,
}
import ./sample

with Fs, Disk, FileInfo, FileControl = disk_with_sample()

test "p shows the history, and saves it only after Enter" {
  expect wide_screen("p").contains("2020-11-20 to 2024-04-15 Private collection")
  expect wide_screen("p{escape}") == wide_screen("") and Fs.files.size == 8
  expect wide_screen("p\r").contains("The history is in histories/ines-okafor-low-tide-1.txt")
  saved = Fs.files["histories/ines-okafor-low-tide-1.txt"]
  expect saved.contains("Private collection") and not saved.contains("Voss")
}

test "the copy that prints is the one that's open or selected" {
  expect wide_screen("{down}\r{down}p").contains("Number 2 from an edition of 5")
  expect wide_screen("e\rp").contains("Number 3 from an edition of 5")
  expect wide_screen("op") == wide_screen("o")
}

test "printing never replaces a file" {
  Fs.files["histories/ines-okafor-low-tide-1.txt"] = copy "as it was sent".bytes
  expect wide_screen("p\r\rp\r").contains("histories/ines-okafor-low-tide-1-v3.txt")
  expect Fs.files["histories/ines-okafor-low-tide-1.txt"] == "as it was sent"
}

test "a history that can't be saved says so" {
  Fs.free_bytes = 0
  expect wide_screen("p\r").contains("Not printed") and Fs.files.size == 8
}

test "p and Enter save a reservation's list, from its page or from its row" {
  var desk = Desk()
  expect desk.press("{reserve_three}p").contains("Lender: Corvid Foundation")
    and prints().is_empty()
  expect desk.press("\r").contains("The list is in histories/reservation-1.txt")
  expect printed_list() == """
    Coastlines
    Exhibition: 2027-09-01 to 2027-11-30
    Deadline: 2027-02-06

    Inés Okafor
    Low Tide, 2019
    Gelatin silver print
    Number 1 from an edition of 5
    Lender: Corvid Foundation

    Inés Okafor
    Low Tide, 2019
    Gelatin silver print
    Number 2 from an edition of 5
    Lender: Private collection

    Inés Okafor
    Salt Works, 2021
    Chromogenic print
    Number 3 from an edition of 3
    Lender: Inés Okafor

    """
  expect desk.press("\rsvp\r").contains("histories/reservation-1-v2.txt")
  expect Fs.files["histories/reservation-1-v2.txt"] == printed_list().bytes
}

test "p on a reserved copy's page still prints its history, whichever row is selected" {
  expect after_restart("{reserve_three}\r{end}p\r").contains("The history is in")
}

test "a list prints through its deadline, and then says that it has lapsed" {
  write_reservations(sample.coastlines_rows())
  expect after_restart("vp", "2027-02-07").contains("has lapsed")
  _ = after_restart("vp\r", "2027-02-07")
  expect prints().is_empty() and after_restart("vp\r", "2027-02-06").contains("The list is in")
}

test "a list doesn't print until the copy that clashes is released" {
  write_reservations(sample.coastlines_rows())
  add_record("promises.csv", "tide,1,aare,edges,2027-10-08,2028-01-23,14")
  var desk = Desk()
  expect desk.press("v\rp").contains("is in Clash")
  _ = desk.press("\r")
  expect prints().is_empty()
  _ = desk.press("xyp\r")
  expect printed_list().count("Lender: ") == 2 and not printed_list().contains("Corvid")
}

test "a file in the folder's place stops a print, and is left alone, until it's removed" {
  write_reservations(sample.coastlines_rows())
  io.save("histories", "not a folder")
  var desk = Desk()
  expect desk.press("vp\r").contains("Not printed") and io.read_text("histories") == "not a folder"
  io.remove("histories")
  expect desk.press("\rp\r").contains("The list is in histories/reservation-1.txt")
  expect printed_list().starts_with("Coastlines\n")
}

test "the lender is today's owner, or the first if the records begin later" {
  add_record("copies.csv", "birch,3,2027-03-01,corvid,halden")
  add_record("sales.csv", "birch,3,2027-04-01,corvid,voss")
  add_record("sales.csv", "tide,4,2027-01-07,okafor,adeyemi\ntide,4,2027-01-08,adeyemi,voss")
  write_reservations(sample.reservation_rows(1, "Coastlines", ["birch,3", "tide,4"]))
  _ = after_restart("vp\r")
  expect printed_list().lines().filter(line => line.starts_with("Lender"))
    == ["Lender: Daniel Adeyemi", "Lender: Corvid Foundation"]
}
