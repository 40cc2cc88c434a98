import ./fixtures { day }
import ./sample { history_of }

test "a history has the caption and every owner, and doesn't name a private one" {
  printed = history_of(sample.gallery(), "Low Tide 1/5")
  expect printed.file_stem == "ines-okafor-low-tide-1"
  expect printed.text == """
    Inés Okafor
    Low Tide, 2019
    Gelatin silver print
    Number 1 from an edition of 5

    Ownership history, as of 2027-01-07
      2020-03-02 to 2020-11-20  Inés Okafor
      2020-11-20 to 2024-04-15  Private collection
      2024-04-15 to present     Corvid Foundation

    """
}

test "no history in the sample names its private owner, who also held copies" {
  register = sample.gallery()
  for piece in register.pieces {
    expect not ownership_history(register, piece, day("2027-01-07")).text.contains("Voss")
  }
}

test "a sale is printed from its day on" {
  register = sample.gallery()
  expect history_of(register, "Low Tide 1/5", "2020-03-01").text
    .ends_with("None is recorded yet.\n")
  expect history_of(register, "Low Tide 1/5", "2024-04-14").text
    .ends_with("present     Private collection\n")
  expect history_of(register, "Low Tide 1/5", "2024-04-15").text
    .ends_with("present     Corvid Foundation\n")
}

test "an artist who owns a copy privately is named only as the artist" {
  register = sample.gallery_with([
    ("parties.csv", "harada,Mei Harada,yes,no"),
    ("sales.csv", "stair,1,2026-02-01,halden,harada"),
  ])
  text = history_of(register, "Stairwell, Osaka 1/2").text
  expect text.count("Harada") == 1 and text.ends_with("Private collection\n")
}

test "an owner of less than a day is listed, and so is one who bought the copy back" {
  register = sample.gallery_with([
    ("sales.csv", "tide,4,2025-01-01,okafor,corvid\ntide,4,2025-01-01,corvid,voss"),
    ("sales.csv", "tide,4,2027-01-07,voss,okafor\ntide,4,2027-01-08,okafor,aare"),
  ])
  expect history_of(register, "Low Tide 4/5").text.lines()[6..] == [
    "  2022-01-10 to 2025-01-01  Inés Okafor",
    "  2025-01-01 to 2025-01-01  Corvid Foundation",
    "  2025-01-01 to 2027-01-07  Private collection",
    "  2027-01-07 to present     Inés Okafor",
  ]
}
