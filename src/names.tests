test "a name that only shares a word or some letters with a phrase isn't in it" {
  (name, phrase) = each(
    ("Li", "Northern Light"),
    ("Dr. Light", "Northern Light"),
    ("A. Light", "A Study in Light"),
    ("Zoe Hart", "Zoe Hartley"),
    ("田中", "中田の肖像"),
    ("***", "***"),
  )
  expect not Phrase(phrase).names(Name(name))
}

test "a name of one part is found as it stands" {
  expect Phrase("For DR LIGHT, 1998").names(Name("Dr. Light"))
}
