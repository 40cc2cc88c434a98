import ./desk { Desk, after_restart, disk_with_sample, down, escape, mark_three, next_fall, okafor }

with Fs, Disk, FileInfo, FileControl = disk_with_sample()

fn marked(screen: Str) -> List<Text> {
  screen.lines().filter_map(line => (try line.strip_prefix("✓ ")).words().list()[..3].join(" "))
}

test "Space marks and unmarks a free copy, and the marks are counted" {
  var desk = Desk()
  screen = desk.press(mark_three)
  expect marked(screen) == ["Low Tide 1/5", "Low Tide 2/5", "Salt Works 3/3"]
  expect screen.contains("3 marked 6 of 11 copies free") and screen.contains("space mark")
  expect desk.press(" ").contains("2 marked")
  expect marked(desk.press("")) == ["Low Tide 1/5", "Low Tide 2/5"]
}

test "Space marks nothing without dates, off the search page, or if the copy isn't free" {
  keys = each(okafor, "{next_fall}e\r", "{next_fall}u{down}{down}")
  expect after_restart("{keys} s") == after_restart("{keys}s")
}

test "marks outlast another artist, another page, u and a mistake in the dates" {
  keys = each("amei\r{okafor}", "\r{escape}", "vs", "u", "dsoon\r\r\r{escape}")
  expect marked(after_restart(mark_three + keys)) == marked(after_restart(mark_three))
}

test "submitting dates or c clears the marks" {
  screen = after_restart(mark_three + each("d\r\r\r", "c"))
  expect marked(screen).is_empty() and not screen.contains("marked")
}
