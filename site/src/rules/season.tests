fn problem(early: Str, usual: Str, late: Str) -> DateProblem? {
  dates = [early, usual, late].map(text => Date.parse(text) else panic("that isn't a date"))
  problem_with_dates(dates[0], dates[1], dates[2])
}

test "rain dates may tie, but have to be in order and in one season" {
  expect problem("2027-06-07", "2027-06-07", "2027-06-07") is none
  expect problem("2027-06-08", "2027-06-07", "2027-07-01") == :out_of_order
  expect problem("2027-06-07", "2027-07-02", "2027-07-01") == :out_of_order
  expect problem("2027-06-07", "2027-06-28", "2028-07-26") == :too_far_apart
  expect problem("9999-06-07", "9999-06-28", "9999-07-26") == :unsupported_year
}

test "the well gives what its latest change says, in whatever order they're listed" {
  changes = [YieldChange { from: 20, litres: 0 }, YieldChange { from: 10, litres: 300 }]
  well = Well { litres: 500, changes }
  expect [9, 10, 19, 20, 99].map(week => well.litres_in(week)) == [500, 300, 300, 0, 0]
}

test "a second change for a week replaces the first" {
  var well = Well { litres: 500 }
  well.set_change(YieldChange { from: 10, litres: 300 })
  well.set_change(YieldChange { from: 10, litres: 200 })
  expect well.changes == [YieldChange { from: 10, litres: 200 }]
}
