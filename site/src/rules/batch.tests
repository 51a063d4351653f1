import ./samples { acacia, moringa }

fn hundred_bags(count: Count? = none) -> Batch {
  Batch { species: acacia(), week: 10, bags: 100, count }
}

test "seedlings are ready at both ends of their age range, and not a week outside it" {
  expect [21, 22, 28, 29].map(week => hundred_bags().ready(week)) == [0, 60, 60, 0]
}

test "a count replaces the estimate, even a count of none" {
  ready = [0, 40, 100].map(sprouted => hundred_bags(count: Count { sprouted }).ready(22))
  expect ready == [0, 30, 75]
}

test "a batch stands from its sowing through the week of the rains" {
  expect [9, 10, 24, 25].map(week => hundred_bags().standing(week, 24)) == [0, 100, 100, 0]
}

test "a batch that has spoiled is no longer watered" {
  expect [28, 29].map(week => hundred_bags().standing(week, 35)) == [100, 0]
}

test "empty bags take up room until the week after they're cleared" {
  expect hundred_bags(count: Count { sprouted: 40 }).standing(20, 24) == 100
  cleared = hundred_bags(count: Count { sprouted: 40, cleared_in: 13 })
  expect [13, 14].map(week => cleared.standing(week, 24)) == [100, 40]
}

test "each clearing keeps its week, and leaves no fewer bags than she has counted since" {
  var count = Count { sprouted: 80, cleared_in: 13 }
  recounts: List<(Sprouts, Bool, Week, List<Int>)> = [
    (50, true, 14, [100, 80, 50, 50]),
    (30, false, 15, [100, 80, 50, 50]),
    (60, false, 15, [100, 80, 60, 60]),
    (20, true, 15, [100, 80, 60, 20]),
  ]
  for (sprouted, is_cleared, this_week, standing) in recounts {
    count = count.recounted(sprouted, is_cleared, this_week)
    expect [13, 14, 15, 16].map(week => hundred_bags(count: count).standing(week, 24)) == standing
  }
}

type Tens = Int where 0 <= it <= 10

data Recount { is_next_week: Bool, sprouted: Tens, clears: Bool }

// `in_beds` has the bags that stand in each week. Only clearing takes any away, and a higher count
// shows that some were there all along.
test "after any recounts, a batch has each bag that she hasn't cleared" (recounts: [Recount; 6]) {
  var count = Count { sprouted: 100 }
  var in_beds = [100; 8], now = 0, is_ticked = false
  for recount in recounts {
    if recount.is_next_week { now += 1 }
    sprouted = recount.sprouted * 10
    if sprouted < count.sprouted { is_ticked = false }
    if recount.clears and not is_ticked {
      is_ticked = true
      in_beds[now + 1..].fill(sprouted)
    }

    count = count.recounted(sprouted, is_ticked, 10 + now).cleared_between(10, 10 + now)
    for week, edit bags in in_beds {
      bags = max(bags, sprouted)
      expect hundred_bags(count: count).standing(10 + week, 24) == bags
    }
  }
}

test "needs add up by each species' thirst and bag" {
  batches = [hundred_bags(), Batch { species: moringa(), week: 15, bags: 10 }]
  expect total_need(batches, :water, 15, 24) == 65_00
  expect total_need(batches, :beds, 15, 24) == 1_20
}

test "bags are rounded up to give a whole seedling" {
  expect [1, 60, 61].map(seedlings => acacia().bags_for(seedlings)) == [3, 100, 103]
}
