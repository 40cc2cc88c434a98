import ./fixtures { coastlines, day, proposal }
import ./reservation_form { Form }
import ./sample

fn request_for(labels: [Str], dates: Proposal) -> Request {
  (register, today) = (sample.gallery(), day("2027-01-07"))
  ids = labels.map(label => sample.find(register, label))
  Form { ..Form(ids, dates, today), name: "Coastlines" }.request(today)
}

test "free copies are reserved under the next number, and only once" {
  var register = sample.gallery()
  request = request_for(["Salt Works 3/3", "Low Tide 1/5", "Low Tide 2/5"], coastlines().proposal)
  expect reserve(edit register, request, day("2027-01-07")) == coastlines()
  expect reserve(edit register, request, day("2027-02-06")) fails :not_free
  expect standings(register, day("2027-01-07")) == standings(
    sample.gallery_with([("reservations.csv", sample.coastlines_rows())]),
    day("2027-01-07"),
  )
  expect reserve(edit register, request, day("2027-02-07")).number == 2
}

test "nothing is reserved if one copy isn't free, or it's too late to leave" {
  var register = sample.gallery()
  mixed = request_for(["Low Tide 1/5", "Low Tide 3/5"], coastlines().proposal)
  expect reserve(edit register, mixed, day("2027-01-07")) fails :not_free
  soon = request_for(["Low Tide 4/5"], proposal("2027-01-14", "2027-01-31"))
  expect reserve(edit register, soon, day("2027-01-08")) fails :too_late
  expect standings(register, day("2027-01-07")).is_empty() and register.last_reservation == 0
}

// The sample with Coastlines, and with these rows added to one of its files.
fn coastlines_and(file: Str, rows: Str) -> Register {
  sample.gallery_with([("reservations.csv", sample.coastlines_rows()), (file, rows)])
}

test "a new deadline changes nothing else, whether or not the old one has passed" {
  trees = sample.reservation_rows(2, "Trees", ["birch,1"])
  spring = "3,Spring,2029-03-01,2029-03-31,7,2027-02-06,tide,1,\n"
  var register = coastlines_and("reservations.csv", trees + spring)
  today = day(each("2027-02-06", "2027-02-07"))
  var expected = standings(register, today)
  expected[2].reservation.deadline = day("2027-02-20")
  change_deadline(edit register, coastlines(), day("2027-02-20"), today)
  expect standings(register, today) == expected
}

test "a copy that's no longer free stops a new deadline only once the old one has passed" {
  (file, row) = each(
    ("reservations.csv", "2,Rival,2027-09-01,2027-11-30,7,2027-02-07,salt,3,"),
    ("reservations.csv", "2,In its rest,2028-03-13,2028-03-31,7,2027-03-01,tide,1,"),
    ("promises.csv", "tide,1,aare,edges,2027-10-08,2028-01-23,14"),
  )
  var register = coastlines_and(file, row)
  before = standings(register, day("2027-02-07"))
  expect change_deadline(
    edit register,
    coastlines(),
    day("2027-02-20"),
    day("2027-02-07"),
  ) fails NoLongerFree {}
  expect standings(register, day("2027-02-07")) == before

  change_deadline(edit register, coastlines(), day("2027-02-20"), day("2027-02-06"))
  expect standings(register, day("2027-02-07")).last()?.state(day("2027-02-07")) == :clash
}
