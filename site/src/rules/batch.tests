import ./samples { acacia, moringa }

fn hundred_bags(count: Count? = none) -> Batch {
  Batch { species: acacia(), week: 10, bags: 100, count }
}

test "seedlings are ready at both ends of their age range, and not a week outside it" {
  expect [21, 22, 28, 29].map(week => hundred_bags().ready(week)) == [0, 60, 60, 0]
}

test "a count replaces the estimate, even a count of none" {
  ready = [0, 40, 100].map(sprouted => hundred_bags(count: Count { sprouted }).ready(22))
  expect ready == [0, 30, 75]
}

test "a batch stands from its sowing through the week of the rains" {
  expect [9, 10, 24, 25].map(week => hundred_bags().standing(week, 24)) == [0, 100, 100, 0]
}

test "a batch that has spoiled is no longer watered" {
  expect [28, 29].map(week => hundred_bags().standing(week, 35)) == [100, 0]
}

test "empty bags take up room until the week after they're cleared" {
  expect hundred_bags(count: Count { sprouted: 40 }).standing(20, 24) == 100
  cleared = hundred_bags(count: Count { sprouted: 40, cleared_in: 13 })
  expect [13, 14].map(week => cleared.standing(week, 24)) == [100, 40]
}

test "needs add up by each species' thirst and bag" {
  batches = [hundred_bags(), Batch { species: moringa(), week: 15, bags: 10 }]
  expect total_need(batches, :water, 15, 24) == 65_00
  expect total_need(batches, :beds, 15, 24) == 1_20
}

test "bags are rounded up to give a whole seedling" {
  expect [1, 60, 61].map(seedlings => acacia().bags_for(seedlings)) == [3, 100, 103]
}
