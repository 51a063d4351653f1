import ./samples {
  acacia, dry_june, in_rows, march, moringa, season_with, thirsty_acacia, thirsty_batch,
  with_cistern,
}
import ./season { YieldChange }

fn bags_of(plan: Plan) -> List<Int> { plan.proposed.map(batch => batch.bags) }

test "a batch that fits goes in whole, and the next gets what's left of the water" {
  var plan = Plan(season_with(litres: 100), march, [])
  plan.propose(acacia(), march, 150)
  plan.propose(moringa(), march + 8, 150)
  plan.propose(moringa(), march + 8, 150)
  expect bags_of(plan) == [150, 16]
}

test "the beds limit a batch too" {
  var plan = Plan(season_with(bed_area: 3), march, [])
  plan.propose(moringa(), march + 8, 1000)
  expect bags_of(plan) == [150]
}

test "a batch is rounded up to whole rows, and cut to those that fit" {
  // The well can water 200 bags.
  (wanted, bags) = each((0, 0), (1, 30), (150, 150), (151, 180), (181, 180), (5000, 180))
  var plan = Plan(season_with(litres: 100), march, [])
  plan.propose(in_rows(acacia(), 30), march, wanted)
  expect bags_of(plan).sum() == bags
}

test "nothing is proposed where there's room for only part of a row" {
  var plan = Plan(season_with(litres: 100), march, [])
  plan.propose(in_rows(acacia(), 201), march, 10)
  expect plan.proposed.is_empty()
}

test "the largest batch is in whole rows too" {
  var plan = Plan(season_with(litres: 10_000_000, bed_area: 10_000), march, [])
  plan.propose(in_rows(acacia(), 30), march, 1_000_000)
  expect bags_of(plan) == [999_990]
}

test "a dry spell that only late rains would reach still limits a batch" {
  var dry = season_with()
  dry.well.set_change(YieldChange { from: march + 21, litres: 10 })
  var plan = Plan(dry, march, [])
  plan.propose(acacia(), march + 3, 500)

  // This one has spoiled and gone by then.
  plan.propose(acacia(), march + 2, 500)
  expect bags_of(plan) == [20, 500]
}

test "nothing joins the weeks that locked batches overfill, but later weeks are still used" {
  crowd = Batch { species: moringa(), week: march, bags: 1000 }
  var plan = Plan(season_with(bed_area: 3), march, [crowd])
  plan.propose(moringa(), march + 9, 10)
  plan.propose(moringa(), march + 10, 20)
  expect bags_of(plan) == [20]
}

test "nothing is proposed for last week, or with no bags" {
  var plan = Plan(season_with(), march, [])
  plan.propose(acacia(), march - 1, 10)
  plan.propose(acacia(), march, 0)
  expect plan.proposed.is_empty()
}

test "locked and proposed seedlings add up, for their own species alone" {
  var plan = Plan(season_with(), march, [Batch { species: acacia(), week: march, bags: 100 }])
  plan.propose(acacia(), march + 5, 200)
  plan.propose(moringa(), march + 8, 200)
  expect Rain.all.map(rain => plan.ready(1, rain)) == [60, 180, 120]
}

test "a batch gets the stored water too, less what's lost" {
  for (loss, bags) in [(0, 1500), (10, 1381), (100, 1000)] {
    var plan = Plan(with_cistern(dry_june(), 2000, loss: loss), march, [])
    plan.propose(thirsty_acacia(), march, 5000)
    expect bags_of(plan) == [bags]
  }
}

// The locked batch needs 2,000 L from the cistern, from May 31. The moringa is gone by May 10.
test "a batch leaves the water that locked ones will need after it has gone" {
  // The well has 5,500 L to spare in its ten weeks, and a bag of it takes 15 L in all.
  for (size, bags) in [(1000, [300]), (2000, [233]), (9000, [233])] {
    var season = with_cistern(dry_june(), size)
    season.well.litres = 1500
    season.well.set_change(YieldChange { from: march + 1, litres: 2050 })
    season.well.set_change(YieldChange { from: march + 11, litres: 1500 })
    var plan = Plan(season, march, [thirsty_batch(1500)])
    plan.propose(moringa(), march + 1, 5000)
    expect bags_of(plan) == bags
  }
}
