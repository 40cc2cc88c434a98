import ./fixtures { span }

test "a month stands for all of its days" {
  expect Form { opens: "2028-02", closes: " 2028-02 " }.proposal().showing()
    == span("2028-02-01", "2028-02-29")
  expect Form { opens: "2027-09-15", closes: "2027-09-15", travel_days: "2" }.proposal().trip()
    == span("2027-09-13", "2027-09-17")
}

test "a form says what's wrong with it" {
  good = Form { opens: "2027-09", closes: "2027-11" }
  expect Form { ..good, opens: "fall" }.proposal() fails :bad_opening
  expect Form { ..good, closes: "2027-11-31" }.proposal() fails :bad_closing
  expect Form { ..good, closes: "2027-08-31" }.proposal() fails :backward
  expect Form { ..good, travel_days: "-1" }.proposal() fails :bad_travel
}
