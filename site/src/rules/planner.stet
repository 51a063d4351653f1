// Chooses what to sow and when. Nothing here has to be right for the plan to be safe, since each
// choice goes through `Plan.propose`. It only decides how good the plan is.
import ./margins
import ./options { Goal, Option, options_for }
import ./outlook
import ./plan { Plan }
import ./programs
import ./rounding { Share }
import ./season { Rain }
import ./species { Species }
import ./worth { worth_of }

// Proposes the batches that bring the plan as near to its goals as water and room allow.
pub fn fill(edit plan: Plan, goals: [Goal]) {
  options = goals.flat_map(goal => options_for(plan, goal.species))
  shares = programs.best_shares(plan, goals, options, [])
  var filled = rounded(plan, goals, options, shares)

  // Whole rows take a little more than the solver allows. If it has spent the cistern on sowing at
  // the best time, no other week has the water to make that up, so it's asked to leave some.
  if plan.has_cistern()
      and would_meet(plan, goals, options, shares)
      and not would_meet(filled, goals, options, []) {
    to_leave = margins.for_cistern(goals.map(it => it.species))
    other = rounded(plan, goals, options, programs.best_shares(plan, goals, options, to_leave))
    if would_meet(other, goals, options, []) { filled = other }
  }

  plan = filled
}

fn rounded(plan: Plan, goals: [Goal], options: [Option], shares: [Share]) -> Plan {
  var best = copy plan
  rounding.propose_shares(edit best, shares)
  finish(edit best, goals)
  if not goals.any(it => it.species.has_rows()) or would_meet(best, goals, options, []) {
    return best
  }

  // Where the last rows don't all fit, one that's mostly spare can crowd out another's target, and
  // a cut can cost a small batch its only row. So this tries other ways to round them too.
  for most_spare in [100, 50, 0] {
    var other = copy plan
    rounding.propose_rows(edit other, shares, most_spare)
    finish(edit other, goals)
    if worth_of(other, goals) > worth_of(best, goals) { best = other }
  }

  best
}

fn finish(edit plan: Plan, goals: [Goal]) {
  rounding.gather(edit plan)
  plan = rounding.merged(plan)

  // Dropping rows frees room for top-ups, whose own rows can make others needless in turn.
  for goal in goals { rounding.drop_needless_rows(edit plan, goal) }
  loop {
    for goal in goals { rounding.top_up(edit plan, goal) }
    topped_up = copy plan.proposed
    for goal in goals { rounding.drop_needless_rows(edit plan, goal) }
    if plan.proposed == topped_up { return }
  }
}

// Returns whether the plan and the shares come within a seedling of each goal that there's time
// for.
fn would_meet(plan: Plan, goals: [Goal], options: [Option], shares: [Share]) -> Bool {
  for goal in goals {
    for rain in Rain.all {
      id = goal.species.id
      if not options.any(it => it.is_for(id, rain)) { continue }
      more = shares.sum(it => if it.option.is_for(id, rain) { it.seedlings } else { 0.0 })
      if F64(goal.wanted[Int(rain)] - plan.ready(id, rain)) - more >= 1.0 { return false }
    }
  }

  true
}

// Returns a goal for each species whose extra seedlings would best stand in for those that are
// short.
pub fn goals_for_substitutes(plan: Plan, all_species: [Species]) -> List<Goal> {
  balances = Rain.all.map(rain => outlook.balances_of(plan, all_species, rain))
  short = balances.flat_map(all => all.filter(it => it.short() > 0))
  givers = all_species.filter(giver => short.any(it => it.species.substitutes.has(giver.id)))
  all_options = givers.flat_map(species => options_for(plan, species))
  options = all_options.filter(it => plan.has_room_to_grow(it.species, it.week))
  if options.is_empty() { return [] }
  lent = programs.best_loans(plan, balances, givers, options, margins.for_substitutes(givers))
  givers.filter_map(species => goal_to_lend(plan, species, lent))
}

// Returns none if the species has that many spare already.
fn goal_to_lend(plan: Plan, species: Species, lent: Map<(Int, Rain), F64>) -> Goal? {
  ready = Rain.all.map(rain => plan.ready(species.id, rain))
  wanted = Rain.all.map(rain => {
    // Part of a seedling takes a whole one, unless it's just the solver's noise.
    extra = rounding.whole((lent.get((species.id, rain)) else 0.0) + 0.49)
    max(ready[Int(rain)], if extra > 0 { species.target + extra } else { 0 })
  })

  if wanted == ready { none } else { Goal { species, wanted } }
}
