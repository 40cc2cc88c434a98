// Draws parallel timelines over one calendar.
import time
import unicode
import zone
import extra/tui { Frame, Style }
import ./days { Day, Span }

const title_columns = 10
const year_days = 365
const narrowest_window_days = 14
const muted = Style { dim: true }

// Where bars share a column, the later stroke here is drawn, so a day's journey always shows.
pub table Stroke | start: Str | fill: Str | color: tui.Color {
  owned          | "┣"        | "━"       | :cyan
  held           | "┣"        | "━"       | :green
  reserved       | "▓"        | "▓"       | :cyan
  rest           | "░"        | "░"       | :blue
  travel         | "»"        | "»"       | :yellow
  unreturned     | "╍"        | "╍"       | :red
  promised       | "▒"        | "▒"       | :magenta
  shown          | "█"        | "█"       | :magenta
}

pub const legend = "» travel  █ loan  ▒ promise  ▓ reserved  ░ rest  ╍ not returned"

pub data Bar { span: Span, stroke: Stroke, label: Text = "" }
pub data Lane { title: Text, bars: List<Bar> }

// The days that the chart shows.
pub data Window { first: Day, size: Int } where size >= 1

// Returns a window with room for today and every bar. Whatever is more than ten years ahead runs
// off the edge, or a loan until 9999 would squeeze the rest out of sight.
pub fn overview(lanes: [Lane], today: Day) -> Window {
  spans = lanes.flat_map(lane => lane.bars.map(bar => bar.span))
  var first = today, last = today
  for span in spans {
    first = min(first, span.first)
    for day in [span.first, span.last else span.first] {
      if day <= today + 10 * year_days { last = max(last, day) }
    }
  }

  // The margin leaves room to name the latest owner.
  Window { first, size: (last - first) * 6 / 5 + narrowest_window_days }
}

pub fn Window.can_halve(self) -> Bool { @size >= 2 * narrowest_window_days }

// Halves the window up to `times` times, and centers it on `day` unless nothing needs to move.
pub fn Window.zoomed(self, times: Size, day: Day) -> Window {
  var window = self
  for _ in 0..times {
    if window.can_halve() { window.size /= 2 }
  }

  if window.size == @size and @span().has(day) { return self }
  Window { first: day - window.size / 2, size: window.size }
}

fn Window.span(self) -> Span { Span { first: @first, last: @first + @size - 1 } }

fn Window.column(self, day: Day, columns: Int) -> Int {
  ((day - @first) * columns).floor_div(@size)
}

pub fn height(lanes: [Lane]) -> Size { lanes.size + 3 }

// `marked` is a day to point at, below the lanes.
pub fn draw(edit frame: Frame, lanes: [Lane], window: Window, today: Day, marked: Day) {
  columns = frame.columns - title_columns
  if columns <= 0 { return }

  var plot = Frame.new((columns, height(lanes)))
  draw_calendar(edit plot, window)
  draw_pointer(edit plot, window.column(today, columns), 1, "▼", "today")
  for at, lane in lanes {
    frame.put(0, at + 2, lane.title, muted)
    draw_bars(edit plot, at + 2, lane.bars, window)
  }

  draw_pointer(
    edit plot,
    window.column(marked, columns),
    lanes.size + 2,
    "▲",
    days.date_text(marked),
  )
  frame.put_frame(title_columns, 0, plot)
}

fn draw_calendar(edit plot: Frame, window: Window) {
  plot.put(0, 1, "─".repeat(plot.columns), muted)

  // A label needs about six columns, and a month has about 30 days.
  months = [1, 3, 6, 12, 24, 60, 120, 300, 1200, 12_000].first_where(
    step => step * 30 * plot.columns >= 6 * window.size
  ) else return
  first_year = Int(days.date_of(window.first)?.year else 0)
  for month in first_year * 12 / months * months..120_000 by months {
    date = time.Date.of(month / 12, month % 12 + 1, 1) else panic("the year is at most 9999")
    column = window.column(date.day_number(), plot.columns)
    if column >= plot.columns { break }
    if column < 0 { continue }
    label = zone.format(if date.month == 1 { "%Y" } else { "%b" }, date.start_of_day())
    if column + label.size <= plot.columns { plot.put(column, 0, label, muted) }
    plot.put(column, 1, "┬", muted)
  }
}

fn draw_pointer(edit plot: Frame, column: Int, row: Int, arrow: Str, label: Str) {
  if not 0 <= column < plot.columns { return }
  if column + 2 + label.size <= plot.columns {
    plot.put(column, row, "{arrow} {label}", Style { bold: true })
  } else {
    plot.put(column - 1 - label.size, row, "{label} {arrow}", Style { bold: true })
  }
}

fn draw_bars(edit plot: Frame, row: Int, bars: [Bar], window: Window) {
  layers = bars.filter(bar => bar.span.overlaps(window.span())).sorted_by(bar => Int(bar.stroke))
  var topmost: List<Size?> = List.filled(plot.columns, none)
  for at, bar in layers {
    start = max(window.column(bar.span.first, plot.columns), 0)
    end = if bar.span.last is some(last) {
      window.column(last + 1, plot.columns)
    } else {
      plot.columns
    }

    for column in start..min(max(end, start + 1), plot.columns) { topmost[column] = at }
  }

  var left = 0, unused = 0  // A label may begin at `unused`, which is clear of what's been drawn.
  for stretch in topmost.chunks_by(at => at) {
    right = left + stretch.size
    if stretch[0] is some(at) {
      bar = layers[at]
      after = topmost[right..].find_where(next => next is not none) else plot.columns - right
      (indent, text) = if bar.stroke is :reserved {
        bar.captioned(stretch.size, before: left - unused, after: after)
      } else {
        (0, bar.text(stretch.size))
      }

      plot.put(left - indent, row, text, Style { color: bar.stroke.color })
      unused = left - indent + unicode.display_width(text) + 1
    }

    left = right
  }
}

// A bar that's too short for its label gets it in the blank columns before or after it. Returns how
// many columns early the text begins, and the text.
fn Bar.captioned(self, columns: Int, before: Int, after: Int) -> (Int, Text) {
  room = min(unicode.display_width(@label) + 1, max(before, after))
  if room <= 2 or (columns > 4 and columns >= room) { return (0, @text(columns)) }

  label = unicode.truncate(@label, room - 1)
  bare = @stroke.fill.repeat(columns)
  if before < room { return (0, "{bare} {label}") }
  (unicode.display_width(label) + 1, "{label} {bare}")
}

fn Bar.text(self, columns: Int) -> Text {
  label = if columns > 4 { unicode.truncate(@label, columns - 1) } else { "" }
  "{@stroke.start}{label}{@stroke.fill.repeat(columns - 1 - unicode.display_width(label))}"
}
