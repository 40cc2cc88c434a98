// Something that has exactly one value at a time from its first day on, such as a copy's owner.
import ./days { Day, Span }

pub data Change<T> { day: Day, value: T }

// The day of a handover is in both the period that it ends and the one that it begins.
pub data Period<T> { span: Span, value: T }

pub type Timeline<T: Copy> { pub readonly changes: List<Change<T>> }
  claim @changes.size > 0
  claim every j in 0..@changes.size {
    every i in 0..j { @changes[i].day <= @changes[j].day }
  }

pub fn starting<T: Copy>(day: Day, take value: T) -> Timeline<T> {
  Timeline { changes: [Change { day, value }] }
}

pub fn Timeline.first_day(self) -> Day { @changes[0].day }

pub fn Timeline.latest(self) -> read Change<T> { @changes[@changes.size - 1] }

pub fn Timeline.add(edit self, day: Day, take value: T) {
  require @latest().day <= day

  @changes.push(Change { day, value })
}

// Returns the value at the end of `day`, or none before the timeline begins.
pub fn Timeline.on(self, day: Day) -> T? {
  // The rules and their claims both read a timeline through this, so it needs claims of its own.
  claim (result is none) == (day < @changes[0].day)
  claim every at, change in @changes {
    if change.day <= day and (at + 1 == @changes.size or day < @changes[at + 1].day) {
      result is some(value) and identical(value, change.value)
    }
  }

  (try @changes.last_where(change => change.day <= day)).value
}

// Like `on`, but takes the days before the timeline to have been as it begins.
pub fn Timeline.presumed_on(self, day: Day) -> T {
  claim if @on(day) is some(value) { identical(result, value) }
  claim if day < @first_day() { identical(result, @changes[0].value) }

  @on(day) else @changes[0].value
}

// Returns the first day, from `from` on, whose presumed value `matches`.
pub fn Timeline.first_day_where(self, from: Day, matches: fn(T) -> Bool) -> Day? {
  claim if result is some(first) { from <= first and matches(@presumed_on(first)) }
  claim every day: Day {
    if from <= day and matches(@presumed_on(day)) { result is some(first) and first <= day }
  }

  if matches(@presumed_on(from)) { return from }
  for at, change in @changes {
    is_last_of_its_day = @changes.get(at + 1)?.day != change.day
    if change.day > from and is_last_of_its_day and matches(change.value) { return change.day }
  }

  none
}

pub fn Timeline.periods(self) -> List<Period<T>> {
  // Other claims read the history through this, so it has to have every change and no gaps.
  claim result.size == @changes.size and result[result.size - 1].span.last is none
  claim every i, change in @changes {
    result[i].span.first == change.day and identical(result[i].value, change.value)
  }

  claim every i in 1..result.size { result[i - 1].span.last == result[i].span.first }

  List.filled_by(@changes.size, index => @period(index))
}

fn Timeline.period(self, index: Size) -> Period<T> {
  change = @changes[index]
  Period {
    span: Span { first: change.day, last: @changes.get(index + 1)?.day },
    value: change.value,
  }
}
