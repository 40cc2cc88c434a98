// A Session runs the view with no terminal.
import extra/tui { Frame }
import ./fixtures { day }
import ./sample

const escape = "\x1b"
const down = "\x1b[B"
const okafor = "aokaf\r"
const next_fall = "d2027-09\r2027-11\r\r"

fn sample_app() -> App { App.new(sample.gallery(), day("2027-01-07")) }

fn render(edit session: ui.Session, edit app: App) -> Frame {
  session.render((edit provider) => with ui.View = edit provider { show(edit app) })
}

fn frame_after(edit app: App, keys: Str) -> Frame {
  var session = ui.Session.new((100, 30))
  session.send_keys(keys, uses_alt: false)
  render(edit session, edit app)
}

// Returns the screen's lines after these keys are typed, with each run of spaces made into one.
fn screen_after(keys: Str) -> List<Text> {
  var app = sample_app()
  frame_after(edit app, keys).text().lines().map(line => line.words().list().join(" "))
}

fn shows(keys: Str, text: Str) -> Bool { screen_after(keys).any(line => line.contains(text)) }

test "the list shows who owns each copy, and where it is" {
  screen = screen_after("")
  expect screen.has("Inés Okafor Low Tide 2/5 Margit Voss Northgate Museum")
  expect screen.any(line => line.contains("Night Ferry 2/3 Daniel Adeyemi In transit to Daniel"))
}

test "an artist is chosen by typing or with the arrows" {
  expect shows(okafor, "11 copies") and not shows(okafor, "Stairwell")
  expect shows("a{down}{down}\r", "Artist Mei Harada 2 copies")
  expect shows("{okafor}a\r", "Artist All 15 copies")
  expect shows("aq\r", "Artist Tomas Lindqvist 2 copies")
  expect shows("azz\r{escape}", "Artist All 15 copies")
}

test "dates narrow the list to the free copies, and u shows why the others aren't" {
  keys = "{okafor}{next_fall}"
  expect shows(keys, "6 of 11 copies free")
  expect shows(keys, "Salt Works 1/3") and not shows(keys, "Salt Works 2/3")
  expect shows("{keys}u", "Salt Works 2/3 Inés Okafor Halden Gallery Resting")
  expect shows("{keys}u", "Salt Works 3/3 Inés Okafor Halden Gallery Free")
  expect shows("{keys}c", "Artist All 15 copies")
}

test "a mistake in the dates can be corrected, and changes nothing until then" {
  backward = "d2027-09\r2027-08\r\r"
  expect shows(backward, "It can't close before it opens.")
  expect shows("{backward}{escape}", "Dates Any")
  expect shows("{backward}\t\t\x7f9\r\r", "Dates 2027-09-01 to 2027-09-30")
}

test "dates that leave no time to travel get a warning" {
  expect shows("d2027-01-13\r2027-02\r\r", "would have had to leave on 2027-01-06")
  expect not shows("d2027-01-14\r2027-02\r\r", "would have had to leave")
}
