// Helpers that several modules' tests share.
import ./days { Day, Span }

pub fn day(date: Str) -> Day { days.parse_day(date) else panic("{date} isn't a date") }

pub fn span(first: Str, last: Str) -> Span { Span { first: day(first), last: day(last) } }

pub fn onward(first: Str) -> Span { Span { first: day(first), last: none } }
