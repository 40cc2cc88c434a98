// The registrar's desk: the browser at 80 by 24, over a copy of the sample on the test's fake disk.
import io
import system { FakeDisk }
import extra/term_ui as ui
import ./app { App }
import ./fixtures { day }
import ./reservation_file { Saved }
import ./sample
import ./view

pub const escape = "\x1b"
pub const down = "\x1b[B"
pub const okafor = "aokaf\r"
pub const next_fall = "d2027-09\r2027-11\r\r"

// Marks Low Tide 1/5, Low Tide 2/5 and Salt Works 3/3.
pub const mark_three = "{okafor}{next_fall} {down} {down.repeat(4)} "

pub const reserve_three = "{mark_three}rCoastlines\r\r"
pub const reservations_path: Path = "records/reservations.csv"

pub fn disk_with_sample() -> FakeDisk {
  var disk = FakeDisk.new()
  for (name, contents) in sample.files { disk.files["records/{name}"] = copy contents }
  disk
}

pub fn write_reservations(rows: Str) { io.save(reservations_path, Saved {}.text() + rows) }

pub fn add_record(file: Str, row: Str) { io.append_lines("records/{file}", row + "\n") }

pub fn rename(file: Str, from: Str, to: Str) {
  io.save("records/{file}", io.read_text("records/{file}").replace(from, to))
}

pub type Desk { pub app: App, session: ui.Session }

// Starts the browser on the files as they now are.
pub fn Desk.new(today: Str = "2027-01-07", follows_clock: Bool = false) -> Desk {
  Desk {
    app: App.load("records", reservations_path, day(today), follows_clock),
    session: ui.Session.new((80, 24)),
  }
}

// Returns the screen after these keys, with each run of spaces made into one.
pub fn Desk.press(edit self, keys: Str) -> Text {
  @session.send_keys(keys, uses_alt: false)
  frame = @session.render((edit provider) => with ui.View = edit provider {
    view.show(edit @app, "histories", reservations_path)
  })

  frame.text().lines().map(line => line.words().list().join(" ")).join("\n")
}

// Starts the browser, and returns the screen after these keys.
pub fn after_restart(keys: Str, today: Str = "2027-01-07") -> Text {
  var desk = Desk(today)
  desk.press(keys)
}

// Returns what the box on a screen says, as one line.
pub fn box_text(screen: Str) -> Text {
  screen.lines().filter_map(line => line.split_text("│").get(1)?.trim()).join(" ")
}
