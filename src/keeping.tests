fn piece(woven: Metres, metres: Metres, matching_set: SetName? = none) -> Progress {
  Progress { metres, matching_set, woven }
}

fn kept(job: [Progress]) -> Text { job.map(each => "{kept_of(each, job)}").join(" ") }

test "an unfinished piece is only cut where that leaves 5 m on each side" {
  expect kept([piece(25, 100), piece(55, 60), piece(58, 60)]) == "25.00 55.00 55.00"
  expect kept([piece(0, 60), piece(4.99, 60), piece(5, 60)]) == "0.00 0.00 5.00"
  expect kept([piece(9, 10), piece(9, 9.99), piece(2, 3)]) == "5.00 0.00 0.00"
}

test "a finished piece is kept, however short it is" {
  expect kept([piece(0.01, 0.01), piece(60, 60), piece(0, 0)]) == "0.01 60.00 0.00"
}

test "a matching set is kept or woven again as a whole" {
  expect kept([piece(12, 12, "suit"), piece(5, 8, "suit"), piece(10, 30)]) == "0.00 0.00 10.00"
  expect kept([piece(12, 12, "suit"), piece(8, 8, "suit"), piece(10, 30)]) == "12.00 8.00 10.00"
  expect kept([piece(12, 12, "suit"), piece(30, 60, "bolt")]) == "12.00 0.00"
}
