import ./desk { Desk, disk_with_sample, down, wide, wide_screen }

with Fs, Disk, FileInfo, FileControl = disk_with_sample()

test "an owner in a copy's history opens into their other works, and those open too" {
  voss = "\r{down}{down}\r"
  expect wide_screen(voss).contains("Low Tide 1/5 › Margit Voss")
    and wide_screen(voss).contains("Margit Voss Owns 3 copies")
  expect wide_screen(voss).lines()[5..10] == [
    "Inés Okafor Low Tide 2/5 Owns Northgate Museum",
    "Inés Okafor Salt Works 1/3 Owns Dockside Storage",
    "Tomas Lindqvist Birch Study IV 1/3 Owns, Has it Margit Voss",
    "Inés Okafor Low Tide 1/5 Owned, Had it Corvid Foundation",
    "",
  ]
  expect wide_screen("{voss}{down}\r").contains("Margit Voss › Salt Works 1/3")
  expect wide_screen("{voss}{down}\rs") == wide_screen("")
}

test "a private owner's page says that she has asked for privacy, and another's doesn't" {
  var desk = Desk()
  hers = desk.press("\r{down}{down}\r")
  expect hers.contains("› Margit Voss") and hers.contains("Has asked not to be named in print.")
  expect not desk.press("so\r").contains("Has asked")
}

test "a loan opens into the exhibition's other works" {
  keys = "\r{down.repeat(7)}\r"
  expect wide_screen(keys).contains("The Working Coast 2 copies")
    and wide_screen(keys).contains("Salt Works 2/3 Loan")
}

test "a shipper opens into what it has carried" {
  keys = "\r{down.repeat(5)}\r"
  expect wide_screen(keys).contains("Night Ferry 2/3 Has it")
    and wide_screen(keys).contains("Low Tide 1/5 Had it")
}

test "every owner and exhibition can be reached from the search" {
  expect wide_screen("o").contains("5 owners")
    and wide_screen("o").contains("Margit Voss Private 3")
  expect wide_screen("o\r").contains("Night Ferry 1/3 Borrower, Has it")
  expect wide_screen("e").contains("6 exhibitions")
    and wide_screen("e\r").contains("Stairwell, Osaka 2/2 Promise")
}

test "a sale that's still to come isn't shown as done" {
  var desk = Desk("2024-04-14", size: wide)
  screen = desk.press("o\r")
  expect screen.contains("Owns 0 copies") and screen.contains("Will own, Will have it")
}
