import ./fixtures { day, onward, span }

test "spans overlap if they share even one day" {
  march = span("2027-03-01", "2027-03-31")
  expect march.overlaps(span("2027-03-31", "2027-04-30"))
  expect not march.overlaps(span("2027-04-01", "2027-04-30"))
  expect march.overlaps(onward("1999-01-01"))
  expect not march.overlaps(span("2027-03-10", "2027-03-09"))
}

test "only real dates and counts are read" {
  expect parse_day(each("", "2027-02-29", "1/3/27", "2027-9-1")) is none
  expect parse_day_count(each("", "-1", "1.5", "99999999999999999999")) is none
  expect parse_day("1970-01-02") == 1 and parse_day_count("0") == 0
}

test "a span can be shown even if it runs off the calendar" {
  expect onward("2028-02-29").text() == "2028-02-29 onward"
  expect Span { first: day("0000-01-01") - 1, last: day("9999-12-31") + 1 }.text()
    == "before year 0 to after 9999"
}
