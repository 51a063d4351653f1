// Makes the whole proposal: each species' own target first, and then substitutes in the room that's
// left. It also works out what the nursery would need in order to do better.
import ./batch { Resource }
import ./options { Goal, options_for, target_of }
import ./outlook { Outlook }
import ./plan { Plan }
import ./planner
import ./season { Rain, Season, Well }
import ./species { Species }

pub fn sow_targets(edit plan: Plan, all_species: [Species]) {
  planner.fill(edit plan, all_species.map(target_of))
}

// A species' first choice may run out of room, so each round moves on to those that still have
// some.
pub fn sow_substitutes(edit plan: Plan, all_species: [Species]) {
  rounds = all_species.map(species => species.substitutes.size).max() else 0
  for _ in 0..rounds {
    goals = goals_for_substitutes(plan, all_species)
    if goals.is_empty() { return }
    planner.fill(edit plan, goals)
  }
}

fn goals_for_substitutes(plan: Plan, all_species: [Species]) -> List<Goal> {
  var goals = Map<Int, Goal>()
  for rain in Rain.all {
    for line in Outlook.of(plan, all_species, rain).lines {
      if line.missing() == 0 { continue }
      accepted =
        line.balance.species.substitutes.flat_map(id => all_species.filter(it => it.id == id))
      species = accepted.first_where(it => can_grow_more(plan, it, rain)) else continue
      wanted = Rain.all.map(each => plan.ready(species.id, each))
      goals.get_or_insert(species.id, Goal { species, wanted }).wanted[Int(rain)] += line.missing()
    }
  }

  goals.values()
}

fn can_grow_more(plan: Plan, species: Species, rain: Rain) -> Bool {
  options_for(plan, species).any(option => {
    option.serves.has(rain) and plan.room(species, option.week) >= species.bags_for(1)
  })
}

// Between two weeks, inclusive, a resource is exceeded by up to `amount` litres or square metres.
pub data Excess { key resource: Resource, amount: Int, first_week: Int, last_week: Int }

// Weeks that have gone are left out, since nothing can be done about them.
pub fn excesses(plan: Plan, season: Season) -> List<Excess> {
  var found = List<Excess>()
  first_sown = (plan.locked + plan.proposed).map(batch => batch.week).min() else return found
  for resource in Resource.all {
    var over = List<Int>(), most = 0
    for week in max(plan.this_week, first_sown)..=season.rains.week(:late) {
      excess = plan.need(resource, week, :late) - season.supply(resource, week)
      if excess > 0 { over.push(week) }
      most = max(most, excess)
    }

    if over.first() is some(first_week) and over.last() is some(last_week) {
      found.push(Excess { resource, amount: most.ceil_div(100), first_week, last_week })
    }
  }

  found
}

// Returns extra water and beds that would meet every target that there's still time for. It comes
// from planning as if there were no limits, so a little less might do.
pub fn remedies(plan: Plan, all_species: [Species]) -> List<Excess> {
  plenty = Season {
    ..plan.season,
    bed_area: season.max_bed_area,
    well: Well { litres: season.max_yield },
  }

  var unlimited = Plan(plenty, plan.this_week, plan.locked)
  sow_targets(edit unlimited, all_species)
  excesses(unlimited, plan.season)
}
