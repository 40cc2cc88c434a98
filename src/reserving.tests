import ./fixtures { coastlines, day, proposal }
import ./sample

fn form_for(labels: [Str], dates: Proposal) -> Form {
  register = sample.gallery()
  Form(labels.map(label => sample.find(register, label)), dates, day("2027-01-07"))
}

fn request_for(labels: [Str], dates: Proposal) -> Request {
  Form { ..form_for(labels, dates), name: "Coastlines" }.request(day("2027-01-07"))
}

test "free copies are reserved under the next number, and only once" {
  var register = sample.gallery()
  request = request_for(["Salt Works 3/3", "Low Tide 1/5", "Low Tide 2/5"], coastlines().proposal)
  expect reserve(edit register, request, day("2027-01-07")) == coastlines()
  expect reserve(edit register, request, day("2027-02-06")) fails :not_free
  expect standings(register, day("2027-01-07")) == standings(
    sample.gallery_with([("reservations.csv", sample.coastlines_rows())]),
    day("2027-01-07"),
  )
  expect reserve(edit register, request, day("2027-02-07")).number == 2
}

test "nothing is reserved if one copy isn't free, or it's too late to leave" {
  var register = sample.gallery()
  mixed = request_for(["Low Tide 1/5", "Low Tide 3/5"], coastlines().proposal)
  expect reserve(edit register, mixed, day("2027-01-07")) fails :not_free
  soon = request_for(["Low Tide 4/5"], proposal("2027-01-14", "2027-01-31"))
  expect reserve(edit register, soon, day("2027-01-08")) fails :too_late
  expect standings(register, day("2027-01-07")).is_empty() and register.last_reservation == 0
}

test "a deadline starts 30 days away, or on the day of leaving if that's sooner" {
  (opens, deadline) = each(("2027-02-14", "2027-02-06"), ("2027-02-12", "2027-02-05"))
  expect form_for([], proposal(opens, "2027-03-31")).deadline == deadline
}

test "a request says what's wrong with it" {
  today = day("2027-01-07")
  good = Form { ..form_for([], coastlines().proposal), name: "Coastlines" }
  expect Form { ..good, name: each("", " \u{a0}", "\u{200e}") }.request(today) fails :blank_name
  expect Form { ..good, deadline: "soon" }.request(today) fails :bad_deadline
  expect Form { ..good, deadline: "2027-01-06" }.request(today) fails :early_deadline
  expect Form { ..good, deadline: "2027-08-26" }.request(today) fails :late_deadline
}

test "a request's name is tidied, and its deadline may be today, the day of leaving or a month" {
  (typed, deadline) =
    each(("2027-01-07", "2027-01-07"), (" 2027-08-25", "2027-08-25"), ("2027-02", "2027-02-28"))
  form = Form {
    ..form_for([], coastlines().proposal),
    name: " Sea \u{202a} and\tLand ",
    deadline: typed,
  }

  request = form.request(day("2027-01-07"))
  expect request.name == "Sea and Land" and request.deadline == day(deadline)
}
