test "a name that only shares a word or some letters with a phrase isn't in it" {
  (name, phrase) = each(
    ("Li", "Northern Light"),
    ("Dr. Light", "Northern Light"),
    ("A. Light", "A Study in Light"),
    ("Zoe Hart", "Zoe Hartley"),
    ("田中", "中田の肖像"),
    ("***", "***"),
  )
  expect not Phrase(phrase).names(Name(name))
}

test "a name of one part is found as it stands" {
  expect Phrase("For DR LIGHT, 1998").names(Name("Dr. Light"))
}

test "a part that's found is given once, as the name has it" {
  printed = [Phrase("Dr. A. HART's Garden"), Phrase("For Zoe"), Phrase("Adamant")]
  expect telling_parts("Dr. Zoë A. Hart & Adam HART", printed) == ["Zoë", "Hart"]
}

test "the common words tell nothing, in any case" {
  common = "and The OF Collection estate Family FOUNDATION Ｔｒｕｓｔ Gallery Museum"
  expect telling_parts(common, [Phrase(common)]).is_empty()
  expect telling_parts("Nguyễn Thế", [Phrase("Thế at Home")]) == ["Thế"]
}

test "another spelling of a part isn't found" {
  expect telling_parts("Müller Hart", [Phrase("Mueller und Harts Erben")]).is_empty()
}

test "the letters of other scripts aren't parts, however wide they are" {
  (name, phrase) = each(("Ｖｏｓｓ", "Ｓ　Ｏ　Ｓ"), ("สมชาย", "ชา"), ("田中・太郎", "海・山"))
  expect telling_parts(name, [Phrase(phrase)]).is_empty()
}

test "a character is given once, and not if it's in a longer part that was found" {
  expect telling_parts("山田 山太郎", [Phrase("山田氏と太")]) == ["山田", "太"]
}
