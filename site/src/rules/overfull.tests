import ./batch { Batch }
import ./samples { acacia, march, season_with }
import ./season { YieldChange }

test "locked batches that outrun the well are reported, from this week on" {
  var drying = season_with(litres: 40)
  drying.well.set_change(YieldChange { from: march + 10, litres: 20 })
  plan = Plan(drying, march + 2, [Batch { species: acacia(), week: march, bags: 101 }])
  expect excesses(plan, drying)
    == [Excess { resource: :water, amount: 31, first_week: march + 2, last_week: march + 18 }]
}
