// These tests run several copies of the real main on one simulated machine.
import time
import extra/tui
import server/scenarios { HostProcess, becomes_true, start_command }
import ./desk { down, next_fall }
import ./main
import ./reservation_file { Saved }
import ./sample

fn screen(program: HostProcess) -> Text {
  var pane = tui.Pane.new(80, 24, 0)
  _ = pane.push(program.terminal_output().bytes)
  pane.frame(0).text()
}

fn comes_to_show(program: HostProcess, text: Str) -> Bool {
  becomes_true(10s, () => screen(program).contains(text))
}

// Starts the program, and types keys until it shows the text.
fn start_until(keys: Str, text: Str, arguments: Str = "records --today 2027-01-07") -> HostProcess {
  program = start_command(arguments, has_terminal: true)
  expect comes_to_show(program, "Artwork whereabouts")
  program.type_text(keys)
  expect comes_to_show(program, text)
  program
}

fn write_records() {
  for (name, contents) in sample.files { scenarios.write_file("records/{name}", contents) }
  scenarios.write_file("records/reservations.csv", Saved {}.text() + sample.coastlines_rows())
}

test "when two runs reserve one copy at once, at most one does, and whatever fails it's kept"
    with scenarios {
  set_time_limit(120s)
  scenarios.run(main.main, autostart: false, () => {
    write_records()
    names: List<Text> = ["First", "Second"]
    programs = names.map(name => start_until("{next_fall} {down} r{name}\r", name))
    seen = simulate(() => {
      for program in programs { program.type_text("\r") }
      programs.map(program => comes_to_show(program, "Reservation 2"))
    })

    scenarios.power_loss()
    listed = screen(start_until("v", "Coastlines"))
    expect names.count(name => listed.contains(name)) <= 1 and not listed.contains("Clash")
    for at, name in names {
      if seen[at] { expect listed.contains(name) }
    }

    // Each reservation has all of its copies.
    rows =
      listed.lines().filter(line => line.contains("2027-02-06")).map(line => line.words().list())
    expect rows.all(row => row[6] == if row[1] == "Coastlines" { "3" } else { "2" })
  })
}

test "when two runs change one deadline at once, at most one does, and whatever fails it's kept"
    with scenarios {
  set_time_limit(120s)
  scenarios.run(main.main, autostart: false, () => {
    write_records()
    deadlines: List<Text> = ["2027-02-20", "2027-02-25"]
    programs = deadlines.map(deadline => start_until("vd{deadline}", deadline))
    seen = simulate(() => {
      for program in programs { program.type_text("\r") }
      [0, 1].map(at => comes_to_show(programs[at], "2027-11-30  {deadlines[at]}"))
    })

    scenarios.power_loss()
    listed = screen(start_until("v", "Coastlines")).words().list().join(" ")
    kept = (deadlines + ["2027-02-06"]).filter(deadline => {
      listed.contains("1 Coastlines 2027-09-01 to 2027-11-30 {deadline} 3 Open")
    })

    expect kept.size == 1
    for at, deadline in deadlines {
      if seen[at] { expect kept == [deadline] }
    }
  })
}

fn set_clock(to: Str) {
  scenarios.move_clock((time.parse(to) else panic("{to} isn't a time")) - Clock.now())
}

test "after midnight, a run says so and saves nothing, unless it was given the date"
    with scenarios {
  scenarios.run(main.main, autostart: false, () => {
    write_records()
    set_clock("2027-02-06T23:58:00Z")
    program = start_until("v", "Open", "records")
    given = start_until("v", "Open", "records --today 2027-02-06")
    expect not screen(program).contains("date has changed")

    set_clock("2027-02-07T00:00:01Z")
    program.type_text("z")
    expect comes_to_show(program, "The date has changed")
    before = scenarios.main_host().edit_disk(disk => copy disk.files)
    for (keys, title) in [
      ("p\r", "Not printed"),
      ("\rd2027-02-20\r", "Not changed"),
      ("\rxy", "Not released"),
      ("\rsp\r", "Not printed"),
      ("\r{next_fall}rRival\r\r", "Not reserved"),
    ] {
      program.type_text(keys)
      expect comes_to_show(program, title) and screen(program).contains("│ The date has changed")
    }

    expect scenarios.main_host().edit_disk(disk => disk.files == before)
    _ = start_until("v", "Lapsed", "records")
    given.type_text("p\r")
    expect comes_to_show(given, "The list is in") and not screen(given).contains("date has changed")
  })
}
