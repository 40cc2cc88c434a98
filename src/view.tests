// A Session runs the view with no terminal.
import extra/tui { Frame }
import ./fixtures { day }
import ./sample

fn sample_app() -> App { App.new(sample.gallery(), day("2027-01-07")) }

fn render(edit session: ui.Session, edit app: App) -> Frame {
  session.render((edit provider) => with ui.View = edit provider { show(edit app) })
}

fn frame_after(edit app: App, keys: Str) -> Frame {
  var session = ui.Session.new((100, 30))
  session.send_keys(keys, uses_alt: false)
  render(edit session, edit app)
}

// Returns the screen's lines after these keys are typed, with each run of spaces made into one.
fn screen_after(keys: Str) -> List<Text> {
  var app = sample_app()
  frame_after(edit app, keys).text().lines().map(line => line.words().list().join(" "))
}

test "the list shows who owns each copy, and where it is" {
  screen = screen_after("")
  expect screen.has("Inés Okafor Low Tide 2/5 Margit Voss Northgate Museum")
  expect screen.any(line => line.contains("Night Ferry 2/3 Daniel Adeyemi In transit to Daniel"))
}
