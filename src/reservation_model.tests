// Compares two runs with a plain list of reservations, which shares none of their rules' code.
import random
import ./days
import ./desk { Desk, add_record, disk_with_sample, down, escape }
import ./fixtures { day }

with Fs, Disk, FileInfo, FileControl = disk_with_sample()

// A reservation, as the plain list has it. Its days count from 2027-01-07.
data Entry { number: Int, dates: Dates, deadline: Int, copies: List<Int> }
data Dates { opens: Int, closes: Int, travel: Int }

// What a run should know, of the three copies of a work that rests for two days.
data Model { today: Int = 0, entries: List<Entry> = [], made: Int = 0, releases: Int = 0 }

fn date(offset: Int) -> Text { days.date_text(day("2027-01-07") + offset) }

fn Dates.needs(self, on: Int) -> Bool { @opens - @travel <= on <= @closes + @travel + 2 }

fn Model.is_free(self, number: Int, dates: Dates, besides: Int = 0) -> Bool {
  not @entries.any(entry => {
    entry.number != besides
      and entry.copies.has(number)
      and @today <= entry.deadline
      and List.filled_by(60, on => on - 5).any(on => entry.dates.needs(on) and dates.needs(on))
  })
}

fn Model.row(self, entry: Entry) -> Text {
  is_open = entry.copies.all(number => @is_free(number, entry.dates, entry.number))
  state = if @today > entry.deadline { "Lapsed" } else if is_open { "Open" } else { "Clash" }
  shown = "{date(entry.dates.opens)} to {date(entry.dates.closes)}"
  "{entry.number} Show {shown} {date(entry.deadline)} {entry.copies.size} {state}"
}

type Run { desk: Desk, model: Model }

fn Run.new(file: Model, today: Int) -> Run {
  var desk = Desk(date(today))
  _ = desk.press("aann\r")
  Run { desk, model: Model { ..file, today } }
}

// Ends a change with `keys`. It takes effect only if the file is as this run last saw it.
fn Run.finish(edit self, keys: Str, changed: Model, edit file: Model) {
  is_stale = @model != Model { ..file, today: @model.today }
  expect @desk.press(keys).contains("reservations.csv has changed") == is_stale
  if is_stale {
    _ = @desk.press("\r")
  } else {
    file = changed
    @model = file
  }
}

fn Run.reserve(edit self, edit rng: random.Rng, edit file: Model) {
  opens = rng.below(20)
  dates = Dates { opens, closes: opens + rng.below(4), travel: rng.below(3) }
  _ = @desk.press("sd{date(opens)}\r{date(dates.closes)}\r{dates.travel}\r")
  screen = @desk.press(if @desk.app.filter.shows_unavailable { "" } else { "u" })
  expect screen.lines().filter(line => line.contains("/3 ")).map(line => line.ends_with("Free"))
    == [1, 2, 3].map(number => @model.is_free(number, dates))

  // With no marks, it's the last copy that's selected.
  wanted = [1, 2, 3].filter(_ => rng.below(2) == 0)
  _ = @desk.press(
    [1, 2, 3].map(number => if wanted.has(number) { " {down}" } else { "{down}" }).join("")
  )
  var copies = wanted.filter(number => @model.is_free(number, dates))
  if copies.is_empty() { copies = [3].filter(number => @model.is_free(number, dates)) }
  slack = opens - dates.travel - @model.today
  answer = @desk.press("r")
  expect answer.contains("Not reserved") == (not copies.is_empty() and slack < 0)
  expect answer.contains("Deadline") == (not copies.is_empty() and slack >= 0)
  if not answer.contains("Deadline") {
    _ = @desk.press(escape)
    return
  }

  entry = Entry {
    number: @model.made + 1,
    dates,
    deadline: @model.today + rng.below(slack + 1),
    copies,
  }

  changed = Model { ..@model, entries: [entry] + @model.entries, made: entry.number }
  @finish("Show\r{date(entry.deadline)}\r", changed, edit file)
}

fn Run.release(edit self, edit rng: random.Rng, edit file: Model) {
  if @model.entries.is_empty() { return }
  var changed = copy @model
  at = rng.below(changed.entries.size)
  _ = @desk.press("sv{down.repeat(at)}")
  if rng.below(3) == 0 {
    changed.entries[at].copies.clear()
  } else {
    row = rng.below(changed.entries[at].copies.size)
    _ = changed.entries[at].copies.remove(row)
    _ = @desk.press("\r{down.repeat(row)}")
  }

  changed.entries.retain(entry => not entry.copies.is_empty())
  changed.releases += 1
  @finish("xy", changed, edit file)
}

fn Run.change_deadline(edit self, edit rng: random.Rng, edit file: Model) {
  if @model.entries.is_empty() { return }
  at = rng.below(@model.entries.size)
  entry = @model.entries[at]
  slack = entry.dates.opens - entry.dates.travel - @model.today
  answer = @desk.press("sv{down.repeat(at)}" + if rng.below(2) == 0 { "d" } else { "\rd" })
  expect answer.contains("leaving day has passed") == (slack < 0)
  if slack < 0 {
    _ = @desk.press(escape)
    return
  }

  var changed = copy @model
  changed.entries[at].deadline = @model.today + rng.below(slack + 1)
  keys = "{date(changed.entries[at].deadline)}\r"
  if @model.today > entry.deadline
      and not entry.copies.all(number => @model.is_free(number, entry.dates)) {
    expect @desk.press(keys).contains("has lapsed, and not all")
    _ = @desk.press(escape)
  } else {
    @finish(keys, changed, edit file)
  }
}

fn Run.check_list(edit self) {
  rows = @desk.press("sv").lines().filter(line => line.contains(" Show ")).map(line => copy line)
  expect rows == @model.entries.map(entry => @model.row(entry))
}

test "two runs that reserve, change deadlines, release and restart agree with a plain list" (
  seed: Int,
) {
  set_time_limit(120s)
  add_record("works.csv", "ann,Ann,Study,,,3,2")
  for number in 1..=3 {
    add_record("copies.csv", "ann,{number},2020-01-01,halden,halden")
  }

  var rng = random.new(seed), file = Model {}
  var runs: List<Run> = [Run(file, 0), Run(file, 0)]
  for _ in 0..17 {
    edit run = runs[if rng.below(4) == 0 { 0 } else { 1 }]
    match rng.below(7) {
      0 => run = Run(file, rng.below(8))
      1 => run.release(edit rng, edit file)
      2 | 3 => run.change_deadline(edit rng, edit file)
      else => run.reserve(edit rng, edit file)
    }

    run.check_list()
  }

  var last = Run(file, 0)
  last.check_list()
}
