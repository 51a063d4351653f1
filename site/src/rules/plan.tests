import ./samples { acacia, march, moringa, season_with }
import ./season { YieldChange }

fn bags_of(plan: Plan) -> List<Int> { plan.proposed.map(batch => batch.bags) }

test "a batch that fits goes in whole, and the next gets what's left of the water" {
  var plan = Plan(season_with(litres: 100), march, [])
  plan.propose(acacia(), march, 150)
  plan.propose(moringa(), march + 8, 150)
  plan.propose(moringa(), march + 8, 150)
  expect bags_of(plan) == [150, 16]
}

test "the beds limit a batch too" {
  var plan = Plan(season_with(bed_area: 3), march, [])
  plan.propose(moringa(), march + 8, 1000)
  expect bags_of(plan) == [150]
}

test "a dry spell that only late rains would reach still limits a batch" {
  var dry = season_with()
  dry.well.set_change(YieldChange { from: march + 21, litres: 10 })
  var plan = Plan(dry, march, [])
  plan.propose(acacia(), march + 3, 500)

  // This one has spoiled and gone by then.
  plan.propose(acacia(), march + 2, 500)
  expect bags_of(plan) == [20, 500]
}

test "nothing joins the weeks that locked batches overfill, but later weeks are still used" {
  crowd = Batch { species: moringa(), week: march, bags: 1000 }
  var plan = Plan(season_with(bed_area: 3), march, [crowd])
  plan.propose(moringa(), march + 9, 10)
  plan.propose(moringa(), march + 10, 20)
  expect bags_of(plan) == [20]
}

test "nothing is proposed for last week, or with no bags" {
  var plan = Plan(season_with(), march, [])
  plan.propose(acacia(), march - 1, 10)
  plan.propose(acacia(), march, 0)
  expect plan.proposed.is_empty()
}

test "locked and proposed seedlings add up, for their own species alone" {
  var plan = Plan(season_with(), march, [Batch { species: acacia(), week: march, bags: 100 }])
  plan.propose(acacia(), march + 5, 200)
  plan.propose(moringa(), march + 8, 200)
  expect Rain.all.map(rain => plan.ready(1, rain)) == [60, 180, 120]
}
