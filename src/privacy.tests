// Every refusal and warning is tested here: first which texts get one, and then what the screen
// says and which key saves.
import random
import unicode
import ./catalog { Work, WorkId }
import ./desk {
  Desk, add_record, after_restart, box_text, disk_with_sample, down, escape, home, next_fall,
  printed_list, prints, rename, wide, write_reservations,
}
import ./fixtures { day }
import ./piece { Piece, Sale }
import ./printouts { Printout }
import ./sample { history_of }

with Fs, Disk, FileInfo, FileControl = disk_with_sample()

test "a history isn't printed if its title names a private owner" {
  (name, title) = each(("Zoë Hart", "ZOE HART's Garden"), ("原田 芽衣", "原田芽衣の肖像"))
  register = sample.gallery_with([
    ("parties.csv", "sitter,{name},yes,no"),
    ("works.csv", "new,Ann,{title},,,1,0"),
    ("copies.csv", "new,1,2020-01-01,sitter,sitter"),
  ])
  expect history_of(register, "{title} 1/1") fails WouldName { .. }
}

test "nor if another owner's name does" {
  register = sample.gallery_with([
    ("parties.csv", "estate,Estate of Margit Voss,no,no"),
    ("sales.csv", "salt,1,2026-01-01,voss,estate"),
  ])
  expect history_of(register, "Salt Works 1/3") fails WouldName {
    name: "Margit Voss",
    kind: :history,
  }
}

test "nor if it's written another way there" {
  (name, heir) = each(
    ("Hart, Zoe", "Estate of Zoe Hart"),
    ("Dr. Zoe A. Hart", "Estate of Zoe Hart"),
    ("Zoe Hart", "Zoe and Jan Hart"),
    ("Zoe Ha\u{200b}rt", "Zoe Hart Trust"),
    ("Zoe Hart", "Ｚｏｅ Ｈａｒｔ財団"),
    ("Ann O'Neil", "Ann ONeil Trust"),
    ("ハラダ", "ﾊﾗﾀﾞ財団"),
    ("สมชาย ใจดี", "กองทุนสมชาย ใจดี"),
  )
  register = sample.gallery_with([
    ("parties.csv", "late,\"{name}\",yes,no\nheir,{heir},no,no"),
    ("sales.csv", "salt,1,2025-01-01,voss,late\nsalt,1,2026-01-01,late,heir"),
  ])
  expect history_of(register, "Salt Works 1/3") fails WouldName { .. }
}

test "nor is it printed if the year or the medium names one" {
  caption = each("for Margit Voss,", ",Print by margit voss")
  register = sample.gallery_with([
    ("works.csv", "new,Ann,New,{caption},1,0"),
    ("copies.csv", "new,1,2020-01-01,halden,halden"),
  ])
  expect history_of(register, "New 1/1") fails WouldName { name: "Margit Voss", kind: :history }
}

test "a name that's only part of a word doesn't stop a history" {
  register = sample.gallery_with([("parties.csv", "lo,Lo,yes,no")])
  expect history_of(register, "Low Tide 1/5").text.contains("Low Tide")
}

test "a private party called Private Collection doesn't stop other histories" {
  register = sample.gallery_with([("parties.csv", "unknown,Private Collection,yes,no")])
  expect history_of(register, "Low Tide 1/5") == history_of(sample.gallery(), "Low Tide 1/5")
}

// `around` is other text in the same script, which may run into the name.
table Person | given: Str | family: Str | around: Str {
  english    | "Zoë"      | "Hart"      | " of "
  german     | "Jürgen"   | "Voß"       | "-von-"
  greek      | "Νίκος"    | "Παππάς"    | " και "
  japanese   | "芽衣"     | "ハラダ"    | "の肖像"
  korean     | "민수"     | "남궁"      | "재단"
  thai       | "สมชาย"    | "ใจดี"       | "กองทุน"
}

type Style = plain | inverted | initial | titled | couple | unspaced
type Encoding = plain | capitals | decomposed | invisible

fn Person.written(self, style: Style, encoding: Encoding) -> Text {
  name = match style {
    :plain => "{@given} {@family}"
    :inverted => "{@family}, {@given}"
    :initial => "{@given} K. {@family}"
    :titled => "Dr. {@given} {@family}"
    :couple => "{@given} and Jan {@family}"
    :unspaced => "{@given}{@family}"
  }

  match encoding {
    :plain => name
    :capitals => unicode.upper(name)
    :decomposed => unicode.nfd(name)
    :invisible => unicode.graphemes(name).list().join("\u{200b}")
  }
}

type Place = title | year | medium | owner

// Prints a copy that has passed from a private owner to a public one, with `text` in one place.
fn print_with(private_name: Str, text: Str, place: Place) -> Printout {
  var register = sample.gallery()
  piece = copy register.piece(sample.find(register, "Low Tide 1/5"))
  owners = piece.ownership.changes.map(change => Int(change.value))
  register.parties[owners[1]].name = private_name
  match place {
    :title => register.works[Int(piece.work)].title = text
    :year => register.works[Int(piece.work)].year = text
    :medium => register.works[Int(piece.work)].medium = text
    :owner => register.parties[owners[2]].name = text
  }

  printouts.ownership_history(register, piece, day("2027-01-07"))
}

test "a whole name stops a history however it's written, and half of one gets a warning" (
  person: Person,
  recorded_as: Encoding,
  style: Style,
  encoding: Encoding,
  place: Place,
) {
  mention = person.around + person.written(style, encoding) + person.around
  for entry in [Style.plain, :inverted, :initial, :titled, style] {
    name = person.written(entry, recorded_as)
    expect print_with(name, mention, place) fails WouldName { .. }
    half = print_with(name, "Dr. Max K. {person.family}", place)

    // With no space, a name in another script has just one part.
    expect half.clues.size
      == if entry is :unspaced and person is not :japanese | :korean { 0 } else { 1 }
  }
}

// Runs of Chinese, Japanese and Korean characters, as Unicode's charts have them.
table Block           | first: u32 | last: u32 {
  common_han          | 0x4e00     | 0x9fff
  rare_han            | 0x3400     | 0x4dbf
  supplementary_han   | 0x20000    | 0x2a6df
  compatibility_han   | 0xf900     | 0xfa6d
  han_signs           | 0x3005     | 0x3007
  hiragana            | 0x3041     | 0x3096
  katakana            | 0x30a1     | 0x30fa
  kana_signs          | 0x30fc     | 0x30fe
  half_width_katakana | 0xff66     | 0xff9d
  bopomofo            | 0x3105     | 0x312f
  hangul              | 0xac00     | 0xd7a3
}

// Returns characters that all differ, even once they're normalized.
fn draw_characters(edit rng: random.Rng, count: Int) -> List<Text> {
  var drawn = Map<Text, Text>()
  while drawn.size < count {
    block = Block.all[rng.below(Block.all.size)]
    code = block.first + u32(rng.below(block.last - block.first + 1))
    character = "{Char.of(code) else panic("every block has only characters")}"
    drawn[unicode.nfkc(character)] = character
  }

  drawn.values()
}

test "a history gets a warning exactly when it has any CJK character of a private owner's name" (
  seed: Int,
  place: Place,
) {
  var rng = random.new(seed), name = ""
  drawn = draw_characters(edit rng, 6)
  for character in drawn[..4] {
    name += character + ["", "", " ", "・", "\u{e0100}", "Ann"][rng.below(6)]
  }

  for at, character in drawn {
    mention = drawn[4] + character + drawn[5]
    for text in [mention, unicode.nfkd(mention)] {
      expect print_with(name, text, place).clues.size == if at < 4 { 1 } else { 0 }
    }
  }
}

test "a history that would name a private owner says so, and isn't saved" {
  add_record("parties.csv", "person,Corvid,yes,no")
  var desk = Desk(size: wide)
  expect desk.press("p").contains("Corvid has asked for privacy")
  _ = desk.press("\r")
  expect desk.app.dialog is none and Fs.files.size == 8
}

test "a history with part of a private owner's name gets a warning, and only y saves it" {
  rename("parties.csv", "Margit Voss", "Zoe and Adam Hart")
  rename("parties.csv", "Corvid Foundation", "Estate of Zoe Hart")
  var desk = Desk()
  _ = desk.preview_history("Low Tide 1/5")
  _ = desk.press("\r")
  warning = desk.frame.text()
  expect Fs.files.size == 8
  expect warning.contains("Private owner  Zoe and Adam Hart ")
  expect warning.contains("Parts found    Zoe, Hart ") and not warning.contains("more private")
  expect warning.contains("y print as it stands  Enter saves nothing  Esc cancel")
  _ = desk.press("{escape}y")
  expect desk.app.dialog is none and Fs.files.size == 8

  expect desk.press("py").contains("The history is in")
  expect Fs.files["histories/ines-okafor-low-tide-1.txt"] == """
    Inés Okafor
    Low Tide, 2019
    Gelatin silver print
    Number 1 from an edition of 5

    Ownership history, as of 2027-01-07
      2020-03-02 to 2020-11-20  Inés Okafor
      2020-11-20 to 2024-04-15  Private collection
      2024-04-15 to present     Estate of Zoe Hart

    """
  _ = desk.press("\rp\r")
  expect desk.frame.text() == warning and Fs.files.size == 9
}

test "a title gets a warning only for the copies that the private owner has owned" {
  rename("works.csv", "Salt Works", "Mrs. Voss at Home")
  var hers = Desk(), other = Desk()
  _ = hers.preview_history("Mrs. Voss at Home 1/3")
  expect hers.press("\r").contains("Parts found Voss │") and Fs.files.size == 8

  _ = other.preview_history("Mrs. Voss at Home 3/3")
  expect not other.press("y").contains("Warning") and Fs.files.size == 8
  expect other.press("\r").contains("The history is in") and Fs.files.size == 9
}

test "a word such as Foundation gets no warning" {
  rename("parties.csv", "Margit Voss", "The Voss Foundation")
  var desk = Desk()
  preview = desk.preview_history("Low Tide 1/5")
  expect preview.contains("Corvid Foundation") and not preview.contains("Warning")
}

test "y doesn't save a history that's refused" {
  rename("parties.csv", "Corvid Foundation", "Estate of Margit Voss")
  var desk = Desk()
  _ = desk.preview_history("Low Tide 1/5")
  expect desk.press("y").contains("Margit Voss has asked for privacy")
  _ = desk.press("\ry")
  expect desk.app.dialog is none and Fs.files.size == 8
}

test "the whole warning stays in view at 80 by 24, however long the history and the name are" {
  count = each(1, 40, 1000)
  parts = List.filled_by(count, at => "Hart{at}").join(" ")
  add_record(
    "parties.csv",
    "late,Ann Heir,yes,no\nearly,Zoe {parts},yes,no\nheir,Heir Voss {parts},no,no",
  )
  add_record(
    "sales.csv",
    "tide,4,2025-01-01,okafor,early\ntide,4,2025-01-01,early,okafor\n".repeat(20),
  )
  add_record("sales.csv", "tide,4,2026-01-01,okafor,late\ntide,4,2026-01-01,late,voss")
  add_record("sales.csv", "tide,4,2026-01-01,voss,heir")
  var desk = Desk()
  top = desk.preview_history("Low Tide 4/5")
  bottom = desk.press(down.repeat(60))
  expect top.contains("Low Tide, 2019") and not bottom.contains("Low Tide, 2019")
  for screen in [top, bottom] {
    expect screen.contains("Private owner Zoe Hart0") and screen.contains("Parts found Hart0")
    expect count == 1000 or screen.count("Hart{count - 1} ") >= 2
    expect screen.contains("2 more private owners") and screen.contains("y print as it stands")
  }
}

test "part of a private lender's name anywhere on a list gets a warning, and only y saves it" {
  write_reservations(sample.coastlines_rows())
  (file, text) = each(
    ("works.csv", "Salt Works"),
    ("works.csv", "2021"),
    ("works.csv", "Chromogenic print"),
    ("parties.csv", "Corvid Foundation"),
    ("reservations.csv", "Coastlines"),
  )
  rename(file, text, "Mrs. Voss at Home")
  var desk = Desk()
  warning = desk.press("vp\r")
  expect warning.contains("this list has part of") and warning.contains("Private owner Margit Voss")
  expect warning.contains("Parts found Voss") and prints().is_empty()
  expect desk.press("y").contains("The list is in") and not printed_list().contains("Margit")

  // Her whole name there stops it.
  rename(file, "Mrs. Voss", "Margit Voss")
  expect after_restart("vpy").contains("Margit Voss has asked for privacy") and prints().size == 1
}

test "a private owner who lends nothing on a list gets no warning, but her whole name stops it" {
  var desk = Desk()
  page = desk.press("{next_fall}{down}{down}rMargit Voss Remembered\r\r")
  expect page.contains("Margit Voss Remembered Open, 1 copy") and page.contains("Low Tide 4/5")
  expect desk.press("py").contains("Margit Voss has asked for privacy")
  _ = desk.press("\ry")
  expect prints().is_empty()

  // She sold Low Tide 1/5 years ago.
  expect not desk.press("s{home}rVoss Years\r\rp").contains("Warning")
  expect desk.press("\r").contains("reservation-2.txt")
}

test "a warning names the first private lender, and counts each of the others once" {
  rename("parties.csv", "Corvid Foundation,no", "Ann Corvid,yes")
  write_reservations(sample.reservation_rows(1, "Voss and Corvid", ["salt,1", "tide,2", "tide,1"]))
  warning = after_restart("vp")
  expect warning.contains("Private owner Ann Corvid") and warning.contains("1 more private owner.")
}

// Renames Margit Voss, who has owned Low Tide 1/5 and lends 2/5, and renames that work.
fn desk_renaming(owner: Str, title: Str) -> Desk {
  rename("parties.csv", "Margit Voss", owner)
  rename("works.csv", "Low Tide", title)
  write_reservations(sample.coastlines_rows())
  Desk()
}

test "a character of a name with no spaces gets a warning, and only y saves the history or list" {
  (owner, title) = each(
    ("山田太郎", "山田氏の肖像"),
    ("王小明", "王先生"),
    ("김민수", "민수 김"),
    ("山田太郎 Collection", "太郎の庭"),
    ("山田太郎", "富士山"),
  )
  var desk = desk_renaming(owner, title)
  preview = if each(false, true) { desk.press("vp") } else { desk.preview_history("{title} 1/5") }
  expect preview.contains("Private owner {owner}") and desk.press("\r") == preview
  expect prints().is_empty() and desk.press("y").contains("Printed") and prints().size == 1

  // She never owned this one.
  _ = desk.press("\r")
  expect not desk.preview_history("{title} 4/5").contains("Warning")
  expect desk.press("\r").contains("The history is in")
}

test "other characters get no warning" {
  (owner, title) = each(("山田太郎", "海辺"), ("김민수", "바다"))
  var desk = desk_renaming(owner, title)
  expect not desk.preview_history("{title} 1/5").contains("Warning")
  expect desk.press("\r").contains("The history is in")
}

test "a whole name with no spaces is still refused" {
  var desk = desk_renaming("山田太郎", "山田太郎の肖像")
  expect desk.preview_history("山田太郎の肖像 1/5").contains("has asked for privacy")
  _ = desk.press("y\r")
  expect prints().is_empty()
}

test "the characters that were found are given in the name's order" {
  var desk = desk_renaming("山田太郎", "郎と山")
  preview = if each(false, true) { desk.press("vp") } else { desk.preview_history("郎と山 1/5") }
  expect preview.contains("Private owner 山田太郎 │") and preview.contains("Parts found 山, 郎 │")
}

test "an artist who lends a copy privately is named only as the artist, with no warning" {
  rename("parties.csv", "Inés Okafor,no", "Inés Okafor,yes")
  write_reservations(sample.coastlines_rows())
  var desk = Desk()
  expect not desk.press("vp").contains("Warning") and desk.press("\r").contains("The list is in")
  list = printed_list()
  expect list.count("Okafor") == 3 and list.count("\n\nInés Okafor\n") == 3
  expect list.lines().filter_map(line => line.strip_prefix("Lender: "))
    == ["Corvid Foundation", "Private collection", "Private collection"]
}

test "a refusal says where a history or a list could have the name" {
  var desk = desk_renaming("Margit Voss", "For Margit Voss")
  expect box_text(desk.preview_history("For Margit Voss 1/5"))
    == "Margit Voss has asked for privacy, but that name is part of this work's caption or of another owner's name. Enter close"
  expect box_text(desk.press("\rsvp"))
    == "Margit Voss has asked for privacy, but that name is part of this reservation's name, of a work's caption or of a lender's name. Enter close"
  _ = desk.press("\r")
  expect prints().is_empty()
}

test "a list that isn't Open is refused for that, before any name is looked for" {
  _ = desk_renaming("Margit Voss", "For Margit Voss")
  expect box_text(after_restart("vpy", "2027-02-07"))
    == "This reservation has lapsed. Its deadline was 2027-02-06. Enter close"
  add_record("promises.csv", "tide,1,aare,edges,2027-10-08,2028-01-23,14")
  expect box_text(after_restart("vpy")).starts_with("This reservation is in Clash.")
  expect prints().is_empty()
}

// A word as a private party's name has it, and as other text does.
table Word | private: Str | public: Str    | is_telling: Bool {
  zoe      | "Zoë"        | "ZOE"          | true
  hart     | "Hart"       | "hart's"       | true
  li       | "Li"         | "Lí"           | true
  light    | "Light"      | "light"        | true
  harada   | "ハラダ"     | "ハラダの肖像" | true
  initial  | "K."         | "K"            | false
  title    | "Mrs."       | "Mrs"          | false
  common   | "TRUST"      | "Trust"        | false
}

// Without its number, a name may be found whole, and stop the history.
data DrawnParty { words: List<Word>, is_numbered: Bool, is_private: Bool }

data DrawnCopy {
  parties: List<DrawnParty>,
  owners: List<Int>,  // on days 0 to 3
  today: Int,
  artist: Word,
  caption: List<Word>,
}

fn any_word(edit rng: random.Rng) -> Word { Word.all[rng.below(Word.all.size)] }

// A generated DrawnCopy would lean toward one public owner, so this draws evenly.
fn DrawnCopy.new(seed: Int) -> DrawnCopy {
  var rng = random.new(seed)
  DrawnCopy {
    parties: List.filled_by(4, _ => DrawnParty {
      words: List.filled_by(2, _ => any_word(edit rng)),
      is_numbered: rng.below(4) > 0,
      is_private: rng.below(2) > 0,
    }),
    owners: List.filled_by(4, _ => rng.below(4)),
    today: rng.below(4),
    artist: any_word(edit rng),
    caption: List.filled_by(3, _ => any_word(edit rng)),
  }
}

fn DrawnCopy.register(self) -> Register {
  parties = List.filled_by(4, at => {
    party = @parties[at]
    words = party.words.map(word => if party.is_private { word.private } else { word.public })
    name = words.join(" ") + if party.is_numbered { " 10{at}" } else { "" }
    Party { name, is_private: party.is_private, is_gallery: false }
  })

  work = Work {
    id: "drawn",
    artist: @artist.public,
    title: @caption[0].public,
    year: @caption[1].public,
    medium: @caption[2].public,
    edition_size: 1,
    rest_days: 0,
  }

  owners = @owners.map(at => PartyId(at))
  var piece = Piece.new(WorkId(0), 1, 0, owners[0], holder: PartyId(0))
  for at in 1..4 {
    piece.sell(Sale { day: at, seller: owners[at - 1], buyer: owners[at] })
  }

  Register { parties, works: [work], pieces: [piece] }
}

// Returns each private owner whom the history could give away, in order, and the words that would.
fn DrawnCopy.given_away(self) -> List<(Int, List<Word>)> {
  owners = Set.of(@owners[..@today + 1]).keys()
  var printed = Set.of(@caption), found = List<(Int, List<Word>)>()
  for at in owners {
    if not @parties[at].is_private { printed.extend(@parties[at].words) }
  }

  for at in owners {
    words = Set.of(@parties[at].words).keys().filter(word => word.is_telling and printed.has(word))
    if @parties[at].is_private and not words.is_empty() { found.push((at, words)) }
  }

  found
}

table Answer | keys: Str {
  enter      | "\r"
  yes        | "y"
  no         | "n"
  pasted     | "\x1b[200~y\r\x1b[201~"
  cancel     | "\x1b"
}

test "whoever owned a copy, only y saves it at a warning, and only Enter with none" (seed: Int) {
  drawn = DrawnCopy(seed)
  var desk = Desk.with_register(drawn.register(), drawn.today), is_refused = false
  _ = printouts.ownership_history(
    desk.app.register,
    desk.app.register.pieces[0],
    desk.app.today,
  ) catch _ {
    is_refused = true
  }

  given_away = drawn.given_away()
  consent: Answer = if given_away.is_empty() { :enter } else { :yes }
  for answer in Answer.all {
    preview = desk.press("{escape}p")
    if not is_refused and given_away.first() is some((owner, words)) {
      expect preview.contains("Private owner {desk.app.register.parties[owner].name} │")
      expect preview.contains("Parts found {words.map(word => word.private).join(", ")} │")
      expect preview.contains(" {given_away.size - 1} more private") == (given_away.size > 1)
    } else {
      expect not preview.contains("Warning")
    }

    saved = Fs.files.size
    _ = desk.press(answer.keys)
    expect Fs.files.size - saved == if answer == consent and not is_refused { 1 } else { 0 }
  }
}

test "no keys, on a screen of any size, print a private name" (
  choices: [u8; 24],
  columns: u8,
  lines: u8,
) {
  var desk = Desk(size: (Int(columns), Int(lines % 50)))
  _ = desk.press(next_fall)
  for choice in choices { desk.press_any(choice) }

  for (name, _) in sample.files { _ = Fs.files.swap_remove("records/{name}") }
  expect Fs.files.all(
    (name, contents) => not name.contains("voss") and not contents.contains("Voss")
  )
}
