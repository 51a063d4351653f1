// Finds the weeks in which a plan's batches need more water or room than a season has.
import ./batch { Resource }
import ./plan { Plan }
import ./season { Rain, Season }
import ./water { lack }

// The first and last weeks that lack a resource, and the litres or square metres that the worst
// lacks.
pub data Excess { key resource: Resource, amount: Int, first_week: Int, last_week: Int }

// How much more a plan needs in a week than `season` supplies or has stored, in hundredths.
spec fn over_by(plan: Plan, season: Season, resource: Resource, week: Int, rain: Rain) -> Int {
  lack(season, plan.locked + plan.proposed, resource, week, plan.season.rains.week(rain))
}

spec fn covers(excess: Excess, week: Int, hundredths: Int) -> Bool {
  excess.first_week <= week <= excess.last_week and excess.amount * 100 >= hundredths
}

// It begins and ends in weeks that late rains would overfill, and a smaller amount wouldn't do.
spec fn is_real(excess: Excess, plan: Plan, season: Season) -> Bool {
  plan.this_week <= excess.first_week
    and over_by(plan, season, excess.resource, excess.first_week, :late) > 0
    and over_by(plan, season, excess.resource, excess.last_week, :late) > 0
    and any week in excess.first_week..=excess.last_week {
      over_by(plan, season, excess.resource, week, :late) > (excess.amount - 1) * 100
    }
}

// Weeks that have gone are left out, since nothing can be done about them.
pub fn excesses(plan: Plan, season: Season) -> List<Excess> {
  // Whenever the rains come, no week from now on is overfull without her being told how badly.
  claim every resource: Resource {
    every rain: Rain {
      every week: Int {
        if week >= plan.this_week and over_by(plan, season, resource, week, rain) > 0 {
          any it in result {
            it.resource == resource
              and covers(it, week, over_by(plan, season, resource, week, rain))
          }
        }
      }
    }
  }

  claim every excess in result { is_real(excess, plan, season) }

  Resource.all.filter_map(resource => excess_of(resource, plan, season))
}

fn excess_of(resource: Resource, plan: Plan, season: Season) -> Excess? {
  claim every rain: Rain {
    every week: Int {
      if week >= plan.this_week and over_by(plan, season, resource, week, rain) > 0 {
        result is some(it) and covers(it, week, over_by(plan, season, resource, week, rain))
      }
    }
  }

  claim if result is some(it) { it.resource == resource and is_real(it, plan, season) }

  // No rains need more than the late ones, so it's enough to look at those.
  prove every rain: Rain {
    every week: Int {
      over_by(plan, season, resource, week, rain) <= over_by(plan, season, resource, week, :late)
    }
  } by {
    water.same_until_rains(
      season,
      plan.locked + plan.proposed,
      resource,
      week,
      plan.season.rains.week(rain),
      plan.season.rains.week(:late),
    )
  }

  batches = plan.locked + plan.proposed
  first_sown = try batches.map(batch => batch.week).min()
  (start, end) = (max(plan.this_week, first_sown), plan.season.rains.week(:late) + 1)
  prove every week: Int {
    if week < first_sown or week >= end { over_by(plan, season, resource, week, :late) <= 0 }
  }

  lacks = water.lacks(season, batches, resource, end - 1, start, end)
  var over = List<Int>(), most = 0
  for week in start..end {
    invariant every it in over {
      start <= it < week and over_by(plan, season, resource, it, :late) > 0
    }

    invariant every earlier in start..week {
      if over_by(plan, season, resource, earlier, :late) > 0 {
        over.size > 0
          and over[0] <= earlier <= over[over.size - 1]
          and over_by(plan, season, resource, earlier, :late) <= most
      }
    }

    invariant if over.is_empty() {
      most == 0
    } else {
      any it in over { over_by(plan, season, resource, it, :late) == most }
    }

    excess = lacks[week - start]
    if excess > 0 { over.push(week) }
    most = max(most, excess)
  }

  Excess {
    resource,
    amount: most.ceil_div(resource.hundredths_per_unit),
    first_week: try over.first(),
    last_week: try over.last(),
  }
}
