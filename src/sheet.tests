import ./fixtures { onward, span }

fn problems_in(text: Str, handle: fn(Row) fails Problem) -> List<Text> {
  handle_all(rows("x.csv", text, ["a", "b"]), handle) catch refused {
    return refused.problems.map(problem => problem.text())
  }

  []
}

test "a spreadsheet's export is read, whatever its separator, spacing and extra columns" {
  found = rows("x.csv", "\u{feff}B ;Note; A\r\n\" two\r\n lines\";;x\u{a0}y\r\n;;\r\n", ["a", "b"])
  expect found.size == 1 and found[0].cell("a") == "x y" and found[0].cell("b") == "two lines"
}

test "a missing column is refused, even in a file with no rows" {
  expect problems_in("a,c\n", _ => {}) == ["x.csv, line 1: there's no column called b"]
  expect problems_in("", _ => {}).size == 2
}

test "a row that's cut short is refused" {
  [problem] = problems_in("a,b\n1,2\n3\n", _ => {}) else panic("there's one problem")
  expect problem.starts_with("x.csv, line 3: ")
}

test "every bad row is reported" {
  expect problems_in("a,b\n,1\nYES,2\nmaybe,3\n", row => { _ = row.yes_or_no("a") })
    == ["x.csv, line 2: a has to be yes or no", "x.csv, line 4: a has to be yes or no"]
}

test "text can't carry a terminal's control codes" {
  expect problems_in("a,b\n\x1b[2J,1\n", row => { _ = row.text("a") })
    == ["x.csv, line 2: a has a control character"]
}

test "a span may be open or last one day, but can't run backward" {
  found = rows("x.csv", "a,b\n2027-01-02,\n2027-01-02,2027-01-02\n", ["a", "b"])
  expect found[0].span("a", "b") == onward("2027-01-02")
  expect found[1].span("a", "b") == span("2027-01-02", "2027-01-02")
  expect problems_in("a,b\n2027-01-02,2027-01-01\n", row => { _ = row.span("a", "b") })
    == ["x.csv, line 2: the b date is before the a date"]
}

test "any text is either read or refused" (text: Str) {
  _ = problems_in("a,b\n{text}", row => { _ = (row.positive("a"), row.day_count("b")) })
}
