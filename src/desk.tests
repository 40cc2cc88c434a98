// The registrar's desk: the browser, over a copy of the sample on the test's fake disk. Tests
// drive the screen through this, unless they run the real main.
import io
import system { FakeDisk }
import extra/term_ui as ui
import extra/tui { Frame }
import ./app { App }
import ./days { Day }
import ./fixtures { day }
import ./register { Register }
import ./reservation_file { Saved }
import ./sample
import ./storage
import ./view

pub const escape = "\x1b"
pub const down = "\x1b[B"
pub const home = "\x1b[H"
pub const end = "\x1b[F"
pub const okafor = "aokaf\r"
pub const next_fall = "d2027-09\r2027-11\r\r"

// Marks Low Tide 1/5, Low Tide 2/5 and Salt Works 3/3.
pub const mark_three = "{okafor}{next_fall} {down} {down.repeat(4)} "

pub const reserve_three = "{mark_three}rCoastlines\r\r"
pub const reservations_path: Path = "records/reservations.csv"

pub fn disk_with_sample() -> FakeDisk {
  var disk = FakeDisk.new()
  for (name, contents) in sample.files { disk.files["records/{name}"] = copy contents }
  disk
}

pub fn write_reservations(rows: Str) { io.save(reservations_path, Saved {}.text() + rows) }

pub fn add_record(file: Str, row: Str) { io.append_lines("records/{file}", row + "\n") }

pub fn rename(file: Str, from: Str, to: Str) {
  io.save("records/{file}", io.read_text("records/{file}").replace(from, to))
}

const standard = (80, 24)
pub const wide = (100, 30)  // The sample's names fit in their columns.

pub type Desk {
  pub app: App,
  pub readonly frame: Frame,  // the screen, just as it was last drawn
  session: ui.Session,
}

// Starts the browser on the files as they now are.
pub fn Desk.new(
  today: Str = "2027-01-07",
  follows_clock: Bool = false,
  size: (Int, Int) = standard,
) -> Desk {
  (register, storage) = storage.open("records", "histories")
  Desk.of(App(register, storage, day(today), follows_clock), size)
}

// Starts it on a register that a test has made up, in place of the one in the files.
pub fn Desk.with_register(take register: Register, today: Day) -> Desk {
  (_, storage) = storage.open("records", "histories")
  Desk.of(App(register, storage, today, follows_clock: false), standard)
}

fn Desk.of(take app: App, size: (Int, Int)) -> Desk {
  Desk { app, frame: Frame.new(size), session: ui.Session.new(size) }
}

// Returns the screen after these keys, with each run of spaces made into one.
pub fn Desk.press(edit self, keys: Str) -> Text {
  @session.send_keys(keys, uses_alt: false)
  @frame = @session.render((edit provider) => with ui.View = edit provider { view.show(edit @app) })

  @frame.text().lines().map(line => line.words().list().join(" ")).join("\n")
}

// Sends one of the keys or clicks that the screen now has a use for.
pub fn Desk.press_any(edit self, choice: Size) {
  events = @session.active_events()
  @session.send_event(events[choice % events.size])
  _ = @press("")
}

// Goes straight to the page of a copy such as "Low Tide 1/5", and presses p.
pub fn Desk.preview_history(edit self, label: Str) -> Text {
  @app.open(:piece(sample.find(@app.register, label)))
  @press("p")
}

// Starts the browser, and returns the screen after these keys.
pub fn after_restart(keys: Str, today: Str = "2027-01-07", size: (Int, Int) = standard) -> Text {
  var desk = Desk(today, size: size)
  desk.press(keys)
}

pub fn wide_screen(keys: Str) -> Text { after_restart(keys, size: wide) }

// Returns what the box on a screen says, as one line.
pub fn box_text(screen: Str) -> Text {
  screen.lines().filter_map(line => line.split_text("│").get(1)?.trim()).join(" ")
}

// Returns the names of the files that have been printed.
pub fn prints() -> List<Text> {
  if io.exists("histories") { io.list_names("histories") } else { [] }
}

pub fn printed_list() -> Text { io.read_text("histories/reservation-1.txt") }
