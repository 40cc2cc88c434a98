// Days and spans of days. The rules count in day numbers, and dates appear only in text.
import time

// A count of days since 1970-01-01. Travel and rest can take one past either end of the calendar.
pub type Day = Int

// The length of a journey or a rest, which is at most that of the calendar's years 0 to 9999.
pub type DayCount = Int where 0 <= it <= 3_652_425

// Both ends are included. `last` is none if there's no end in sight.
pub data Span { first: Day, last: Day? }

pub fn Span.has(self, day: Day) -> Bool { @first <= day and day <= (@last else day) }

pub fn Span.is_empty(self) -> Bool { not @has(@first) }

pub fn Span.overlaps(self, other: Span) -> Bool {
  claim result == any day: Day { @has(day) and other.has(day) }

  later_start = max(@first, other.first)
  @has(later_start) and other.has(later_start)
}

pub fn Span.text(self) -> Text {
  last = @last else return "{date_text(@first)} onward"
  "{date_text(@first)} to {date_text(last)}"
}

// Reads a date such as 2027-09-15.
pub fn parse_day(text: Str) -> Day? { (try time.Date.parse(text)).day_number() }

// Reads a day or a whole month, and returns its first and last days.
pub fn parse_day_or_month(text: Str) -> (Day, Day)? {
  if parse_day(text) is some(day) { return (day, day) }
  month = try time.YearMonth.parse(text)
  (month.first_day().day_number(), month.last_day().day_number())
}

pub fn parse_day_count(text: Str) -> DayCount? { DayCount.of(try text.parse_digits(10)) }

pub fn date_of(day: Day) -> time.Date? { time.Date.from_day_number(try time.DayNumber.of(day)) }

pub fn date_text(day: Day) -> Text {
  date = date_of(day) else return if day < 0 { "before year 0" } else { "after 9999" }
  "{date}"
}
