import ./fixtures { day }
import ./proposal_form { Form }
import ./sample

test "which of Okafor's photographs could be borrowed next fall" {
  register = sample.gallery()
  fall = Filter {
    artist: "Inés Okafor",
    proposal: Form { opens: "2027-09", closes: "2027-11" }.proposal(),
  }

  verdicts = fall.candidates(register, day("2027-01-07"))
    .map(found => (register.label(register.piece(found.id)), found.obstacle?.label()))
  expect verdicts == [
    ("Low Tide 1/5", none),
    ("Low Tide 2/5", none),
    ("Low Tide 3/5", "Promised"),
    ("Low Tide 4/5", none),
    ("Low Tide 5/5", "Promised"),
    ("Night Ferry 1/3", "Not returned"),
    ("Night Ferry 2/3", "In transit"),
    ("Night Ferry 3/3", none),
    ("Salt Works 1/3", none),
    ("Salt Works 2/3", "Resting"),
    ("Salt Works 3/3", none),
  ]
}

test "artists are found without their accents" {
  expect artists(sample.gallery(), "INES") == ["Inés Okafor"]
  expect artists(sample.gallery(), "") == ["Inés Okafor", "Mei Harada", "Tomas Lindqvist"]
}
