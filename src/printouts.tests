import random
import unicode
import ./fixtures { day }
import ./privacy { WouldName }
import ./sample

fn print(register: Register, label: Str, today: Str = "2027-01-07") -> Printout {
  ownership_history(register, register.piece(sample.find(register, label)), day(today))
}

test "a history has the caption and every owner, and doesn't name a private one" {
  printed = print(sample.gallery(), "Low Tide 1/5")
  expect printed.file_stem == "ines-okafor-low-tide-1"
  expect printed.text == """
    Inés Okafor
    Low Tide, 2019
    Gelatin silver print
    Number 1 from an edition of 5

    Ownership history, as of 2027-01-07
      2020-03-02 to 2020-11-20  Inés Okafor
      2020-11-20 to 2024-04-15  Private collection
      2024-04-15 to present     Corvid Foundation

    """
}

test "no history in the sample names its private owner, who also held copies" {
  register = sample.gallery()
  for piece in register.pieces {
    expect not ownership_history(register, piece, day("2027-01-07")).text.contains("Voss")
  }
}

test "a sale is printed from its day on" {
  register = sample.gallery()
  expect print(register, "Low Tide 1/5", "2020-03-01").text.ends_with("None is recorded yet.\n")
  expect print(register, "Low Tide 1/5", "2024-04-14").text
    .ends_with("present     Private collection\n")
  expect print(register, "Low Tide 1/5", "2024-04-15").text
    .ends_with("present     Corvid Foundation\n")
}

test "a history isn't printed if its title names a private owner" {
  (name, title) = each(("Zoë Hart", "ZOE HART's Garden"), ("原田 芽衣", "原田芽衣の肖像"))
  register = sample.gallery_with([
    ("parties.csv", "sitter,{name},yes,no"),
    ("works.csv", "new,Ann,{title},,,1,0"),
    ("copies.csv", "new,1,2020-01-01,sitter,sitter"),
  ])
  expect print(register, "{title} 1/1") fails WouldName { .. }
}

test "nor if another owner's name does" {
  register = sample.gallery_with([
    ("parties.csv", "estate,Estate of Margit Voss,no,no"),
    ("sales.csv", "salt,1,2026-01-01,voss,estate"),
  ])
  expect print(register, "Salt Works 1/3") fails WouldName { name: "Margit Voss", kind: :history }
}

test "nor if it's written another way there" {
  (name, heir) = each(
    ("Hart, Zoe", "Estate of Zoe Hart"),
    ("Dr. Zoe A. Hart", "Estate of Zoe Hart"),
    ("Zoe Hart", "Zoe and Jan Hart"),
    ("Zoe Ha\u{200b}rt", "Zoe Hart Trust"),
    ("Zoe Hart", "Ｚｏｅ Ｈａｒｔ財団"),
    ("Ann O'Neil", "Ann ONeil Trust"),
    ("ハラダ", "ﾊﾗﾀﾞ財団"),
    ("สมชาย ใจดี", "กองทุนสมชาย ใจดี"),
  )
  register = sample.gallery_with([
    ("parties.csv", "late,\"{name}\",yes,no\nheir,{heir},no,no"),
    ("sales.csv", "salt,1,2025-01-01,voss,late\nsalt,1,2026-01-01,late,heir"),
  ])
  expect print(register, "Salt Works 1/3") fails WouldName { .. }
}

test "a name that's only part of a word doesn't stop a history" {
  register = sample.gallery_with([("parties.csv", "lo,Lo,yes,no")])
  expect print(register, "Low Tide 1/5").text.contains("Low Tide")
}

test "an artist who owns a copy privately is named only as the artist" {
  register = sample.gallery_with([
    ("parties.csv", "harada,Mei Harada,yes,no"),
    ("sales.csv", "stair,1,2026-02-01,halden,harada"),
  ])
  text = print(register, "Stairwell, Osaka 1/2").text
  expect text.count("Harada") == 1 and text.ends_with("Private collection\n")
}

test "a private party called Private Collection doesn't stop other histories" {
  register = sample.gallery_with([("parties.csv", "unknown,Private Collection,yes,no")])
  expect print(register, "Low Tide 1/5") == print(sample.gallery(), "Low Tide 1/5")
}

test "nor is it printed if the year or the medium names one" {
  caption = each("for Margit Voss,", ",Print by margit voss")
  register = sample.gallery_with([
    ("works.csv", "new,Ann,New,{caption},1,0"),
    ("copies.csv", "new,1,2020-01-01,halden,halden"),
  ])
  expect print(register, "New 1/1") fails WouldName { name: "Margit Voss", kind: :history }
}

test "an owner of less than a day is listed, and so is one who bought the copy back" {
  register = sample.gallery_with([
    ("sales.csv", "tide,4,2025-01-01,okafor,corvid\ntide,4,2025-01-01,corvid,voss"),
    ("sales.csv", "tide,4,2027-01-07,voss,okafor\ntide,4,2027-01-08,okafor,aare"),
  ])
  expect print(register, "Low Tide 4/5").text.lines()[6..] == [
    "  2022-01-10 to 2025-01-01  Inés Okafor",
    "  2025-01-01 to 2025-01-01  Corvid Foundation",
    "  2025-01-01 to 2027-01-07  Private collection",
    "  2027-01-07 to present     Inés Okafor",
  ]
}

// `around` is other text in the same script, which may run into the name.
table Person | given: Str | family: Str | around: Str {
  english    | "Zoë"      | "Hart"      | " of "
  german     | "Jürgen"   | "Voß"       | "-von-"
  greek      | "Νίκος"    | "Παππάς"    | " και "
  japanese   | "芽衣"     | "ハラダ"    | "の肖像"
  korean     | "민수"     | "남궁"      | "재단"
  thai       | "สมชาย"    | "ใจดี"       | "กองทุน"
}

type Style = plain | inverted | initial | titled | couple | unspaced
type Encoding = plain | capitals | decomposed | invisible

fn Person.written(self, style: Style, encoding: Encoding) -> Text {
  name = match style {
    :plain => "{@given} {@family}"
    :inverted => "{@family}, {@given}"
    :initial => "{@given} K. {@family}"
    :titled => "Dr. {@given} {@family}"
    :couple => "{@given} and Jan {@family}"
    :unspaced => "{@given}{@family}"
  }

  match encoding {
    :plain => name
    :capitals => unicode.upper(name)
    :decomposed => unicode.nfd(name)
    :invisible => unicode.graphemes(name).list().join("\u{200b}")
  }
}

type Place = title | year | medium | owner

// Prints a copy that has passed from a private owner to a public one, with `text` in one place.
fn print_with(private_name: Str, text: Str, place: Place) -> Printout {
  var register = sample.gallery()
  piece = copy register.piece(sample.find(register, "Low Tide 1/5"))
  owners = piece.ownership.changes.map(change => Int(change.value))
  register.parties[owners[1]].name = private_name
  match place {
    :title => register.works[Int(piece.work)].title = text
    :year => register.works[Int(piece.work)].year = text
    :medium => register.works[Int(piece.work)].medium = text
    :owner => register.parties[owners[2]].name = text
  }

  ownership_history(register, piece, day("2027-01-07"))
}

test "a whole name stops a history however it's written, and half of one gets a warning" (
  person: Person,
  recorded_as: Encoding,
  style: Style,
  encoding: Encoding,
  place: Place,
) {
  mention = person.around + person.written(style, encoding) + person.around
  for entry in [Style.plain, :inverted, :initial, :titled, style] {
    name = person.written(entry, recorded_as)
    expect print_with(name, mention, place) fails WouldName { .. }
    half = print_with(name, "Dr. Max K. {person.family}", place)

    // With no space, a name in another script has just one part.
    expect half.clues.size
      == if entry is :unspaced and person is not :japanese | :korean { 0 } else { 1 }
  }
}

// Runs of Chinese, Japanese and Korean characters, as Unicode's charts have them.
table Block           | first: u32 | last: u32 {
  common_han          | 0x4e00     | 0x9fff
  rare_han            | 0x3400     | 0x4dbf
  supplementary_han   | 0x20000    | 0x2a6df
  compatibility_han   | 0xf900     | 0xfa6d
  han_signs           | 0x3005     | 0x3007
  hiragana            | 0x3041     | 0x3096
  katakana            | 0x30a1     | 0x30fa
  kana_signs          | 0x30fc     | 0x30fe
  half_width_katakana | 0xff66     | 0xff9d
  bopomofo            | 0x3105     | 0x312f
  hangul              | 0xac00     | 0xd7a3
}

// Returns characters that all differ, even once they're normalized.
fn draw_characters(edit rng: random.Rng, count: Int) -> List<Text> {
  var drawn = Map<Text, Text>()
  while drawn.size < count {
    block = Block.all[rng.below(Block.all.size)]
    code = block.first + u32(rng.below(block.last - block.first + 1))
    character = "{Char.of(code) else panic("every block has only characters")}"
    drawn[unicode.nfkc(character)] = character
  }

  drawn.values()
}

test "a history gets a warning exactly when it has any CJK character of a private owner's name" (
  seed: Int,
  place: Place,
) {
  var rng = random.new(seed), name = ""
  drawn = draw_characters(edit rng, 6)
  for character in drawn[..4] {
    name += character + ["", "", " ", "・", "\u{e0100}", "Ann"][rng.below(6)]
  }

  for at, character in drawn {
    mention = drawn[4] + character + drawn[5]
    for text in [mention, unicode.nfkd(mention)] {
      expect print_with(name, text, place).clues.size == if at < 4 { 1 } else { 0 }
    }
  }
}
