import ./fixtures { coastlines, day, proposal }

fn form_for(dates: Proposal) -> Form { Form([], dates, day("2027-01-07")) }

test "a deadline starts 30 days away, or on the day of leaving if that's sooner" {
  (opens, deadline) = each(("2027-02-14", "2027-02-06"), ("2027-02-12", "2027-02-05"))
  expect form_for(proposal(opens, "2027-03-31")).deadline == deadline
}

test "a request says what's wrong with it" {
  today = day("2027-01-07")
  good = Form { ..form_for(coastlines().proposal), name: "Coastlines" }
  expect Form { ..good, name: each("", " \u{a0}", "\u{200e}") }.request(today) fails :blank_name
  expect Form { ..good, deadline: "soon" }.request(today) fails :bad_deadline
  expect Form { ..good, deadline: "2027-01-06" }.request(today) fails :early_deadline
  expect Form { ..good, deadline: "2027-08-26" }.request(today) fails :late_deadline
}

test "a request's name is tidied, and its deadline may be today, the day of leaving or a month" {
  (typed, deadline) =
    each(("2027-01-07", "2027-01-07"), (" 2027-08-25", "2027-08-25"), ("2027-02", "2027-02-28"))
  form = Form {
    ..form_for(coastlines().proposal),
    name: " Sea \u{202a} and\tLand ",
    deadline: typed,
  }

  request = form.request(day("2027-01-07"))
  expect request.name == "Sea and Land" and request.deadline == day(deadline)
}
