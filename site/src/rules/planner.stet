// Chooses what to sow and when. Nothing here has to be right for the plan to be safe, since each
// choice goes through `Plan.propose`. It only decides how good the plan is.
import ./margins
import ./options { Goal, Option, options_for }
import ./outlook
import ./plan { Plan }
import ./programs
import ./rounding { Share }
import ./season { Rain }
import ./species { Species }
import ./worth { worth_of }

// The percentages of a last row that may be left spare. These round every share up, to its nearest
// row, and down.
const spare_percents_to_try = [100, 50, 0]

// Proposes the batches that bring the plan as near to its goals as water and room allow.
pub fn fill(edit plan: Plan, goals: [Goal]) {
  options = goals.flat_map(goal => options_for(plan, goal.species))
  shares = programs.best_shares(plan, goals, options, [])
  var filled = best_rounding(plan, goals, options, shares)

  // If it's only rounding that misses a goal, a cistern's margin may mend that. It isn't asked for
  // at first, since it can split a sowing that would have fitted whole.
  if plan.has_cistern()
      and would_meet(plan, goals, options, shares)
      and not would_meet(filled, goals, options, []) {
    to_leave = margins.for_cistern(goals.map(it => it.species))
    with_margin = programs.best_shares(plan, goals, options, to_leave)
    other = best_rounding(plan, goals, options, with_margin)
    if would_meet(other, goals, options, []) { filled = other }
  }

  plan = filled
}

// Returns the plan with the shares added, by whichever way of rounding them suits it.
fn best_rounding(plan: Plan, goals: [Goal], options: [Option], shares: [Share]) -> Plan {
  var best = rounding.to_nearest(plan, shares)

  // Stored water ties all the weeks together, so one thirsty seedling too many can cost another
  // batch hundreds. Then it's better to round down, and top up with what that leaves.
  grown = best.proposed[plan.proposed.size..].sum(batch => batch.seedlings())
  if plan.has_cistern() and grown < shares.sum(it => it.whole()) {
    best = rounding.down(plan, shares)
  }

  best = rounding.tidied(best, goals)
  if not goals.any(it => it.species.has_rows()) or would_meet(best, goals, options, []) {
    return best
  }

  // Where the last rows don't all fit, one that's mostly spare can crowd out another's target, and
  // a cut can cost a small batch its only row.
  for most_spare in spare_percents_to_try {
    other = rounding.tidied(rounding.by_rows(plan, shares, most_spare), goals)
    if worth_of(other, goals) > worth_of(best, goals) { best = other }
  }

  best
}

// Returns whether the plan and the shares come within a seedling of each goal that there's time
// for.
fn would_meet(plan: Plan, goals: [Goal], options: [Option], shares: [Share]) -> Bool {
  for goal in goals {
    for rain in Rain.all {
      id = goal.species.id
      if not options.any(it => it.is_for(id, rain)) { continue }
      more = shares.sum(it => if it.option.is_for(id, rain) { it.seedlings } else { 0.0 })
      if F64(goal.wanted[Int(rain)] - plan.ready(id, rain)) - more >= 1.0 { return false }
    }
  }

  true
}

// Returns a goal for each species whose extra seedlings would best stand in for those that are
// short.
pub fn goals_for_substitutes(plan: Plan, all_species: [Species]) -> List<Goal> {
  balances = Rain.all.map(rain => outlook.balances_of(plan, all_species, rain))
  short = balances.flat_map(all => all.filter(it => it.short() > 0))
  givers = all_species.filter(giver => short.any(it => it.species.substitutes.has(giver.id)))
  all_options = givers.flat_map(species => options_for(plan, species))
  options = all_options.filter(it => plan.has_room_to_grow(it.species, it.week))
  if options.is_empty() { return [] }
  lent = programs.best_loans(plan, balances, givers, options, margins.for_substitutes(givers))
  givers.filter_map(species => goal_to_lend(plan, species, lent))
}

// Returns none if the species has that many spare already.
fn goal_to_lend(plan: Plan, species: Species, lent: Map<(Int, Rain), F64>) -> Goal? {
  ready = Rain.all.map(rain => plan.ready(species.id, rain))
  wanted = Rain.all.map(rain => {
    // Part of a seedling takes a whole one.
    extra = rounding.whole_above(lent.get((species.id, rain)) else 0.0)
    max(ready[Int(rain)], if extra > 0 { species.target + extra } else { 0 })
  })

  if wanted == ready { none } else { Goal { species, wanted } }
}
